import test_tabs { BrowserTab, css, open_tab, wait }
import ./ears { SilentSpeaker, heard }
import ./gestures { grab }
import ./speaker { Speaker }

with test_tabs, Speaker = SilentSpeaker {}

fn watch_demo() -> BrowserTab {
  tab = open_tab("/")
  tab.set_frame_rate(10)
  tab.click("Show me")
  wait(2500ms)
  tab
}

test "the demonstration plays the pattern and the tune, and earns the player nothing" {
  tab = watch_demo()
  expect Speaker.wake.calls.size > 0
  expect heard().speed > 0 and heard().note == 9
  expect tab.texts(css("dd")) == ["1 of 1", "1", "0"]
  tab.click("Stop")
  expect heard().speed == 0 and heard().note == 0
  expect tab.texts(css("dd")) == ["0 of 0", "0", "0"]
}

test "it starts over with a new pattern" {
  tab = watch_demo()
  tab.click("Three")
  wait(2500ms)
  expect tab.is_visible("That counts: a clean coup de trois.")
}

test "touching a key takes over the melody, while the crank goes on" {
  tab = watch_demo()
  tab.key_down("a")
  wait(200ms)
  expect heard().note == 2
  tab.key_up("a")
  wait(200ms)
  expect heard().note == 0 and heard().speed > 0
}

test "taking the crank, or leaving the tab, ends it" {
  tab = watch_demo()
  if each(true, false) { _ = grab(tab) } else { tab.hide() }
  expect heard().speed == 0 and tab.is_visible("Show me")
}

test "however it ends, none of its turns is saved" {
  tab = watch_demo()
  expect tab.is_visible("1 of 1")
  match each("Stop", "Three", "take over", "leave") {
    "take over" => _ = grab(tab)
    "leave" => tab.hide()
    button => tab.click(button)
  }

  expect tab.stored(:local, "best_runs") is none
}
