import test_tabs { BrowserTab, css, open_tab }
import ./ears { SilentSpeaker, heard }
import ./speaker { Speaker }

with test_tabs, Speaker = SilentSpeaker {}

fn next_notes(tab: BrowserTab) -> Text { tab.texts(css(".tune-guide b"))[..4].join(" ") }

fn play(tab: BrowserTab, letters: Str) {
  for letter in letters.words() { tab.press(letter) }
}

test "the guide waits for the right note, and lights its key" {
  tab = open_tab("/")
  tab.type("Tune", "Scarborough Fair")
  expect next_notes(tab) == "A A E E"
  play(tab, "a k s a")
  expect next_notes(tab) == "E E B C"
  expect tab.texts(css(".tune-guide small"))[..4].join(" ") == "G G S D"
  expect tab.name_of(css(".keyboard .next")) == "Play E"
}

test "a repeated note has to be played again" {
  tab = open_tab("/")
  tab.type("Tune", "Scarborough Fair")
  tab.key_down("a")
  tab.key_repeat("a")
  tab.press("q")
  expect next_notes(tab) == "A E E B"
}

test "letting go plays an open note, and a finished tune starts again" {
  tab = open_tab("/")
  tab.type("Tune", "Scarborough Fair")
  play(tab, "a a g g s d s a g j k j g u f g k k k j g g f d")
  tab.key_down("s")
  expect tab.texts(css(".tune-guide small"))[0] == "let go"
  tab.key_up("s")
  play(tab, "a g f d s a a")
  expect next_notes(tab) == "A A E E"
}

test "another tune starts from its beginning, and retunes the drones" {
  tab = open_tab("/")
  play(tab, "g g g")
  expect heard().keynote == 2
  tab.type("Tune", "Au clair de la lune")
  expect next_notes(tab) == "C C C D" and heard().keynote == 5
  tab.type("Tune", "No tune")
  play(tab, "g")
  expect tab.count(css(".next")) == 0 and heard().keynote == 0
}

test "a held note lasts through stray keys on the closed list, until a key opens it" {
  tab = open_tab("/")
  tab.type("Tune", "Scarborough Fair")
  tab.focus("Tune")
  tab.key_down("k")
  for stray in ["l", "e", "y", "1", ";", "shift"] {
    tab.press(stray)
    expect heard().note == 14 and tab.texts(css("#instrument .note")) == ["A′"]
  }

  tab.press(each("space", "enter", "up", "down", "alt+down", "f4"))
  expect heard().note == 0 and tab.count(css(".keyboard [aria-pressed=true]")) == 0
}
