import test_tabs { BrowserTab, css, open_tab, wait }
import ./ears { SilentSpeaker, at_first_click, come_again, heard, heard_beat, heard_clicks }
import ./gestures { grab, tally }
import ./speaker { Speaker }

with test_tabs, Speaker = SilentSpeaker {}

fn shown_note(tab: BrowserTab) -> Text { tab.texts(css("#instrument .note"))[0] }

test "each letter plays the note that's written on its key" {
  tab = open_tab("/")
  var played = List<Text>()
  for letter in "q a w s d r f t g h u j i k".words() {
    tab.key_down(letter)
    expect tab.texts(css(".keyboard [aria-pressed=true] kbd")) == [letter.upper_ascii()]
    played.push(shown_note(tab))
    tab.key_up(letter)
  }

  expect played.join(" ") == "G♯ A B♭ B C C♯ D E♭ E F F♯ G′ G♯′ A′"
}

test "the highest key is heard, and the string falls back as keys come up" {
  tab = open_tab("/")
  tab.key_down("j")
  tab.key_down("a")
  expect shown_note(tab) == "G′" and heard().note == 12

  // The octave stops the string halfway between the nut, at 122, and the bridge.
  expect tab.attribute(css(".string.melody"), "d") == "M 344 108 H 566 M 344 122 H 566"
  tab.key_up("j")
  expect shown_note(tab) == "A" and not tab.is_visible("open string")
  tab.key_up("a")
  expect shown_note(tab) == "G" and tab.is_visible("open string")
}

test "a browser's shortcut plays nothing" {
  tab = open_tab("/")
  tab.key_down("ctrl")
  tab.key_down("a")
  expect shown_note(tab) == "G"
}

test "a key comes up when the pointer lifts, even if it has slid off" {
  tab = open_tab("/")
  tab.hover("Play B♭")
  tab.pointer_down()
  tab.point_at(css("h1"), 5.0, 5.0)
  expect shown_note(tab) == "B♭"
  tab.pointer_up()
  expect shown_note(tab) == "G"
}

test "a key that the keyboard and the pointer both hold comes up once both have let go" {
  tab = open_tab("/")
  tab.key_down("k")
  tab.hover("Play A′")
  tab.pointer_down()
  tab.key_up("k")
  expect shown_note(tab) == "A′" and heard().note == 14
  tab.pointer_up()
  expect shown_note(tab) == "G" and heard().note == 0
}

test "Space holds the key that has the focus" {
  tab = open_tab("/")
  tab.focus("Play E")
  tab.key_down("space")
  expect shown_note(tab) == "E"
  tab.key_up("space")
  expect shown_note(tab) == "G"
}

test "leaving the tab lets go of the keys" {
  tab = open_tab("/")
  tab.key_down("d")
  tab.hide()
  tab.show()
  expect shown_note(tab) == "G"
}

fn shown_tempo(tab: BrowserTab) -> Text {
  figure = tab.texts(css(".rate strong"))[0]
  expect tab.value("Tempo") == figure
  figure
}

test "X and Z step the tempo wherever the focus is, and leave a melody key down" {
  tab = open_tab("/")
  tab.set_frame_rate(10)
  at_first_click(tab)
  tab.focus(each("Four", "Keep time", "Tempo", "Tune", "Play E"))
  tab.key_down("d")
  wait(2200ms)
  for (letter, tempo) in [("x", "31"), ("x", "32"), ("x", "33"), ("z", "32")] {
    tab.press(letter)
    expect shown_tempo(tab) == tempo and heard().note == 5
    wait(330ms)
  }

  expect heard_clicks(8, 3, step: 4) == [4000, 5875, 7750]
  come_again(tab)
  expect shown_tempo(tab) == "32"
}

test "a held key is one step, and a browser's shortcut is none" {
  tab = open_tab("/")
  tab.key_down("x")
  for _ in 0..40 {
    wait(50ms)
    tab.key_repeat("x")
  }

  tab.key_up("x")
  expect shown_tempo(tab) == "31"
  tab.press(each("ctrl+x", "alt+x", "meta+x", "ctrl+z", "alt+z", "meta+z"))
  expect shown_tempo(tab) == "31"
}

test "the keys stop at 20 and 50, and then leave the clicks alone" {
  (tempo, letter) = each(("50", "x"), ("20", "z"))
  tab = open_tab("/")
  tab.set_frame_rate(10)
  tab.type("Tempo", tempo)
  at_first_click(tab)
  (before, calls) = (heard_beat(), Speaker.play_beat.calls.size)
  wait(2200ms)
  tab.press(letter)
  expect shown_tempo(tab) == tempo
  expect heard_beat() == before and Speaker.play_beat.calls.size == calls
}

test "with the switch off, X keeps the crank and the score, and sets the next beat's tempo" {
  set_time_limit(3m)
  tab = open_tab("/")
  tab.set_frame_rate(10)
  var mouse = grab(tab)
  mouse.glide_to(315)
  mouse.play_turn([0, 180])
  mouse.jerk_at(0)
  tab.press("x")
  mouse.jerk_at(180)
  mouse.glide_to(315)
  mouse.play_turn([0, 180])
  wait(150ms)
  expect tally(tab) == ["3 of 3", "3", "3"] and heard_beat() is none
  tab.press_in("Keep time", "space")
  expect tally(tab)[0] == "0 of 0" and heard_beat()?.tempo_at(0) == 31
}
