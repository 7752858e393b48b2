import test_tabs { BrowserTab, css, open_tab }
import ./ears { SilentSpeaker, heard }
import ./speaker { Speaker }

with test_tabs, Speaker = SilentSpeaker {}

fn shown_note(tab: BrowserTab) -> Text { tab.texts(css("#instrument .note"))[0] }

test "each letter plays the note that's written on its key" {
  tab = open_tab("/")
  var played = List<Text>()
  for letter in "q a w s d r f t g h u j i k".words() {
    tab.key_down(letter)
    expect tab.texts(css(".keyboard [aria-pressed=true] kbd")) == [letter.upper_ascii()]
    played.push(shown_note(tab))
    tab.key_up(letter)
  }

  expect played.join(" ") == "G♯ A B♭ B C C♯ D E♭ E F F♯ G′ G♯′ A′"
}

test "the highest key is heard, and the string falls back as keys come up" {
  tab = open_tab("/")
  tab.key_down("j")
  tab.key_down("a")
  expect shown_note(tab) == "G′" and heard().note == 12

  // The octave stops the string halfway between the nut, at 122, and the bridge.
  expect tab.attribute(css(".string.melody"), "d") == "M 344 108 H 566 M 344 122 H 566"
  tab.key_up("j")
  expect shown_note(tab) == "A" and not tab.is_visible("open string")
  tab.key_up("a")
  expect shown_note(tab) == "G" and tab.is_visible("open string")
}

test "a browser's shortcut plays nothing" {
  tab = open_tab("/")
  tab.key_down("ctrl")
  tab.key_down("a")
  expect shown_note(tab) == "G"
}

test "a key comes up when the pointer lifts, even if it has slid off" {
  tab = open_tab("/")
  tab.hover("Play B♭")
  tab.pointer_down()
  tab.point_at(css("h1"), 5.0, 5.0)
  expect shown_note(tab) == "B♭"
  tab.pointer_up()
  expect shown_note(tab) == "G"
}

test "Space holds the key that has the focus" {
  tab = open_tab("/")
  tab.focus("Play E")
  tab.key_down("space")
  expect shown_note(tab) == "E"
  tab.key_up("space")
  expect shown_note(tab) == "G"
}

test "leaving the tab lets go of the keys" {
  tab = open_tab("/")
  tab.key_down("d")
  tab.hide()
  tab.show()
  expect shown_note(tab) == "G"
}
