import test_tabs { BrowserTab, css, open_tab, wait }
import ./gestures { Mouse, grab, marks_in }
import ./ears { SilentSpeaker, heard }
import ./speaker { Speaker }

with test_tabs, Speaker = SilentSpeaker {}

// This also checks that both pictures agree with the sound.
fn is_buzzing(tab: BrowserTab) -> Bool {
  expect tab.count(css(".buzzing")) == (if heard().is_buzzing { 2 } else { 0 })
  heard().is_buzzing
}

test "the handle follows the pointer, and smooth circles don't buzz" {
  tab = open_tab("/")
  var mouse = grab(tab)
  mouse.glide_to(135)
  expect tab.attribute(css(".handle"), "transform") == "rotate(135)"
  expect heard().speed == 50
  expect tab.count(css(".mark")) == 0
}

test "a smooth circle doesn't buzz when the pointer misses some reports" {
  tab = open_tab("/")
  var mouse = grab(tab)
  mouse.glide_to(0)
  wait(200ms)
  mouse.bearing = 60
  mouse.point()
  expect heard().speed == 50
  expect tab.count(css(".mark")) == 0
}

test "each jerk is marked where it happened, and moves outward when its turn ends" {
  tab = open_tab("/")
  var mouse = grab(tab)
  mouse.jerk_at(30)
  mouse.jerk_at(150)
  expect marks_in(tab, ".current") == [29, 149]
  mouse.glide_to(315)
  expect marks_in(tab, ".current").is_empty()
  expect marks_in(tab, ".earlier") == [29, 149]
}

test "a speed that wavers around the threshold makes one buzz" {
  tab = open_tab("/")
  var mouse = grab(tab)
  mouse.glide_to(330)
  for _ in 0..3 {
    for time in [27ms, 27ms, 27ms, 38ms, 38ms, 38ms] { mouse.step(time) }
    expect is_buzzing(tab)
  }

  expect tab.count(css(".mark")) == 1
}

test "a buzz ends when the hand stops or lets go, and its mark stays" {
  tab = open_tab("/")
  var mouse = grab(tab)
  mouse.glide_to(0)
  mouse.step(5ms)
  expect is_buzzing(tab)
  if each(true, false) { wait(150ms) } else { tab.pointer_up() }
  expect not is_buzzing(tab)
  expect tab.count(css(".mark")) == 1
}

test "the dial moves to wherever the hand is circling" {
  set_time_limit(3m)
  tab = open_tab("/")
  var mouse = grab(tab, x: 360.0, y: 160.0)
  for _ in 0..2 { mouse.play_turn([]) }
  pad = tab.bounding_box(css("#pad"))
  face = tab.bounding_box(css("#pad .face"))
  scale = 520.0 / pad.width
  expect ((face.x + face.width / 2.0 - pad.x) * scale).is_near(360.0, 2.0)
  expect ((face.y + face.height / 2.0 - pad.y) * scale).is_near(160.0, 2.0)
  mouse.jerk_at(90)
  expect marks_in(tab, ".current") == [89]
}

test "a second finger can't snatch the crank, and an interrupted touch lets it go" {
  tab = open_tab("/")
  tab.finger_down(css("#pad"), 370.0, 225.0)
  tab.finger_down(css("#pad"), 150.0, 225.0, finger: 2)
  tab.finger_move(css("#pad"), 260.0, 100.0, finger: 2)
  tab.finger_up(finger: 2)
  expect tab.attribute(css(".handle"), "transform") == "rotate(90)"
  expect tab.count(css(".pad.held")) == 1
  tab.cancel_touch()
  expect tab.count(css(".pad.held")) == 0
}

test "hovering turns the crank only with the switch on, and only while it's over the pad" {
  tab = open_tab("/")
  tab.point_at(css("#pad"), 370.0, 225.0)
  expect tab.count(css(".pad.held")) == 0
  tab.click("Crank without holding the button")
  var mouse = Mouse { tab }
  mouse.glide_to(330)
  expect heard().speed == 50
  tab.hover("Volume")
  expect heard().speed == 0 and tab.count(css(".pad.held")) == 0
}

test "leaving the tab in the middle of a buzz silences the crank" {
  tab = open_tab("/")
  var mouse = grab(tab)
  mouse.glide_to(300)
  mouse.step(5ms)
  expect is_buzzing(tab)
  tab.hide()
  expect heard().speed == 0 and not heard().is_buzzing
}
