import test_tabs { css, open_tab, wait }
import ./ears { SilentSpeaker, heard }
import ./gestures { grab, number_in }
import ./speaker { Speaker }

with test_tabs, Speaker = SilentSpeaker {}

test "the sensitivity moves both thresholds, and is remembered" {
  tab = open_tab("/")
  expect tab.texts(css(".legend p"))
    == ["0 turns a minute", "Buzz begins above 80", "and ends below 56"]
  tab.type("Sensitivity", "8")
  tab.reload()
  expect tab.texts(css(".setting, p.start, p.stop"))
    == ["8", "Buzz begins above 50", "and ends below 35"]
  expect tab.attribute(css("#plot .start"), "d") == "M 0 100 H 500"
  expect tab.attribute(css("#plot .stop"), "d") == "M 0 115 H 500"
}

test "the most sensitive bridge buzzes at a speed that's usually quiet" {
  tab = open_tab("/")
  tab.type("Sensitivity", "9")
  var mouse = grab(tab)
  mouse.glide_to(0)
  expect heard().is_buzzing
}

test "the chart draws the speed, and shades the time that a buzz lasted" {
  tab = open_tab("/")
  var mouse = grab(tab)
  mouse.jerk_at(0)
  mouse.glide_to(75)
  expect tab.texts(css(".speed strong")) == ["50"]
  expect (tab.attribute(css("#plot polyline"), "points") else "").ends_with("500.0,100.0")

  // The buzz lasted 100 ms and began 200 ms ago, and a unit is 8 ms. The last sample may be 12 ms
  // old.
  expect number_in(tab, "#plot rect", "width").is_near(12.5, 0.1)
  expect 474.9 <= number_in(tab, "#plot rect", "x") <= 476.5
}

test "the chart doesn't shade the time between letting go in mid-buzz and taking hold again" {
  tab = open_tab("/")
  var mouse = grab(tab)
  mouse.glide_to(0)
  mouse.step(5ms)
  mouse.step(20ms)
  mouse.step(20ms)
  expect heard().is_buzzing
  tab.pointer_up()
  wait(2s)
  tab.pointer_down()
  wait(100ms)

  // The buzz lasted 40 ms, and the last sample may have been 12 ms old.
  expect 3.5 <= number_in(tab, "#plot rect", "width") <= 5.1

  // The line drops to 0 at once, and stays there for the two seconds.
  points = (tab.attribute(css("#plot polyline"), "points") else "").words().list()
  dropped = points.find_last_where(point => not point.ends_with(",150.0")) else panic("it's flat")
  expect points[dropped + 1] == "{points[dropped].cut(',').0},150.0"
}
