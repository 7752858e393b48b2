import test_tabs { open_blank_tab, open_tab }
import ./ears { SilentSpeaker, heard }
import ./speaker { Speaker }

with test_tabs, Speaker = SilentSpeaker {}

test "the volume is remembered" {
  tab = open_tab("/")
  expect tab.value("Volume") == "70"
  tab.type("Volume", "25")
  tab.reload()
  expect tab.value("Volume") == "25" and heard().volume == 25
}

test "a touch screen is asked for the tap that allows sound" {
  tab = open_blank_tab()
  tab.add_touch_screen()
  tab.visit("/")
  expect tab.is_visible("Tap once to turn on the sound.")
}
