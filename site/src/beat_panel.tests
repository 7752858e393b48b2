import test_tabs { css, open_tab }
import ./ears { SilentSpeaker }
import ./gestures { lag_in, play_to_beat }
import ./speaker { Speaker }

with test_tabs, Speaker = SilentSpeaker {}

test "habits are shown only with a beat and a pattern, and at first need five turns" {
  tab = open_tab("/")
  expect tab.count(css(".habits")) == 0
  tab.click("Keep time")
  expect tab.texts(css(".habits p"))
    == ["Play 5 more turns that count, to see where each buzz tends to fall."]
  tab.click("Free")
  expect tab.count(css(".habits, dd")) == 0
}

test "five turns show the habits, which last through leaving the tab and fit on the screen" {
  set_time_limit(3m)
  tab = open_tab("/")
  tab.set_frame_rate(10)
  tab.click("Keep time")
  play_to_beat(tab, 2s, [-200ms, 60ms, 200ms, 60ms])
  expect tab.has_text(css(".habits p"), "Play 1 more turn that counts")
  tab.hide()
  tab.show()
  play_to_beat(tab, 2s, [0ms])
  expect tab.texts(css(".habits dt")) == ["Buzz 1", "Buzz 2"]
  habits = tab.texts(css(".habits dd")).map(words => lag_in(words))
  expect habits[0].abs() <= 20 and (habits[1] - 60).abs() <= 20
  expect tab.texts(css(".scoreboard dd"))[3] == "3 of 5"
  for box in tab.bounding_boxes(css("#pad, .scoreboard, .habits")) {
    expect box.y >= 0.0 and box.y + box.height <= 800.0
  }

  for width in [900, 390, 320] {
    tab.resize(width, 800)
    expect not tab.overflows_horizontally(css("html, .panel, dd"))
  }
}
