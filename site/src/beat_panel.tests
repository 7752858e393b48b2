import test_tabs { css, open_blank_tab, open_tab }
import ./ears { SilentSpeaker }
import ./gestures { lag_in, play_turns_of_two, tally }
import ./speaker { Speaker }

with test_tabs, Speaker = SilentSpeaker {}

test "habits are shown only with a beat and a pattern, and at first need five turns" {
  tab = open_tab("/")
  expect tab.count(css(".habits")) == 0
  tab.click("Keep time")
  expect tab.texts(css(".habits p"))
    == ["Play 5 more turns that count, to see where each buzz tends to fall."]
  tab.click("Free")
  expect tab.count(css(".habits, dd")) == 0
}

test "five turns show the habits, which last through leaving the tab and fit on the screen" {
  set_time_limit(3m)
  tab = open_tab("/")
  tab.set_frame_rate(10)
  tab.click("Keep time")
  play_turns_of_two(tab, 2s, [-200ms, 60ms, 200ms, 60ms])
  expect tab.has_text(css(".habits p"), "Play 1 more turn that counts")
  tab.hide()
  tab.show()
  play_turns_of_two(tab, 2s, [0ms])
  expect tab.texts(css(".habits dt")) == ["Buzz 1", "Buzz 2"]
  habits = tab.texts(css(".habits dd")).map(words => lag_in(words))
  expect habits[0].abs() <= 20 and (habits[1] - 60).abs() <= 20
  expect tally(tab)[3] == "3 of 5"
  for box in tab.bounding_boxes(css("#pad, .scoreboard, .habits")) {
    expect box.y >= 0.0 and box.y + box.height <= 800.0
  }

  for width in [900, 390, 320] {
    tab.resize(width, 800)
    expect not tab.overflows_horizontally(css("html, .panel, dd"))
  }
}

test "Z and X are shown at the slow and fast ends of the slider, at any width" {
  tab = open_tab("/")
  expect tab.texts(css(".tempo kbd")) == ["Z", "X"] and tab.name_of(css(".tempo input")) == "Tempo"
  for width in [1280, 900, 390, 320] {
    tab.resize(width, 800)
    boxes = tab.bounding_boxes(css(".tempo kbd, .tempo input"))
    for i in 1..3 { expect boxes[i - 1].x + boxes[i - 1].width <= boxes[i].x }
    expect boxes[1].width >= 60.0 and not tab.overflows_horizontally(css("html, .panel"))
  }
}

test "a touch screen shows no letters, for the tempo or the melody" {
  tab = open_blank_tab()
  tab.add_touch_screen()
  tab.visit("/")
  expect tab.is_visible("Tempo") and not tab.is_visible(css("kbd"))
}
