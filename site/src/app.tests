import test_tabs { css, open_blank_tab, open_tab }
import ./ears { SilentSpeaker, heard }
import ./speaker { Speaker }

with test_tabs, Speaker = SilentSpeaker {}

test "the volume is remembered" {
  tab = open_tab("/")
  expect tab.value("Volume") == "70"
  tab.type("Volume", "25")
  tab.reload()
  expect tab.value("Volume") == "25" and heard().volume == 25
}

test "a touch screen is asked for the tap that allows sound" {
  tab = open_blank_tab()
  tab.add_touch_screen()
  tab.visit("/")
  expect tab.is_visible("Tap once to turn on the sound.")
}

test "on a phone, the keys and the crank fit on one screen" {
  tab = open_blank_tab()
  tab.add_touch_screen()
  tab.resize(390, 800)
  tab.visit("/")
  expect not tab.overflows_horizontally(css("html"))
  pad_box = tab.bounding_box(css("#pad"))
  expect tab.bounding_box(css(".keyboard")).y < pad_box.y
  expect pad_box.y + pad_box.height < 800.0
}

test "aimless clicking and typing breaks nothing" {
  set_time_limit(3m)
  tab = open_tab("/")
  tab.set_frame_rate(5)
  tab.run_random_steps(40)
}
