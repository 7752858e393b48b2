import test_tabs { BrowserTab, css, open_tab, wait }
import ./beat { Beat }
import ./ears { SilentSpeaker, at_first_click, come_again, heard_beat, heard_clicks }
import ./gestures { grab, tally }
import ./speaker { Speaker }
import ./synth { Controls }

with test_tabs, Speaker = SilentSpeaker {}

fn keeping_time() -> BrowserTab {
  tab = open_tab("/")
  tab.set_frame_rate(10)
  tab.click("Keep time")
  tab
}

fn beat_start() -> Int { heard_beat()?.start else panic("there's no beat") }

test "the switch is off at every visit, and the tempo is remembered" {
  tab = open_tab("/")
  expect not tab.is_checked("Keep time") and heard_beat() is none
  expect tab.value("Tempo") == "30"
  expect tab.attribute("Tempo", "min") == "20" and tab.attribute("Tempo", "max") == "50"
  tab.click("Keep time")
  tab.type("Tempo", "50")
  expect heard_beat()?.tempo_at(2) == 50
  come_again(tab)
  expect not tab.is_checked("Keep time") and heard_beat() is none
  expect tab.texts(css(".rate")) == ["50 turns a minute"]
}

test "there's a click for each stroke, and one a turn in free play" {
  tab = keeping_time()
  for (label, strokes) in [("Two", 2), ("Three", 3), ("Four", 4), ("Free", 1)] {
    tab.click(label)
    expect heard_beat()?.strokes == strokes
  }

  tab.click("Keep time")
  expect heard_beat() is none
}

test "the switch or a new pattern restarts the beat, but the sliders don't" {
  tab = keeping_time()
  first = beat_start()
  wait(700ms)
  tab.click("Two")
  tab.type("Volume", "20")
  tab.type("Sensitivity", "6")
  tab.type("Tempo", "31")
  expect beat_start() == first
  if each(true, false) {
    for _ in 0..2 { tab.click("Keep time") }
  } else {
    tab.click("Four")
  }

  expect beat_start() == first + 700
}

test "the switch starts a new score and keeps the best run, and the tempo keeps both" {
  set_time_limit(3m)
  tab = open_tab("/")
  var mouse = grab(tab)
  mouse.glide_to(315)
  mouse.play_turn([0, 180])

  // The turn is still waiting for its verdict.
  if each(true, false) {
    tab.press_in("Keep time", "space")
    expect tally(tab)[..3] == ["0 of 0", "0", "1"]
  } else {
    tab.press_in("Tempo", "up")
    wait(150ms)
    expect tally(tab) == ["1 of 1", "1", "1"] and tab.count(css(".held")) == 1
  }
}

test "leaving the tab silences the beat, and coming back restarts it" {
  tab = keeping_time()
  first = beat_start()
  tab.hide()
  wait(1300ms)
  expect heard_beat() is none
  tab.show()
  expect beat_start() == first + 1300 and tab.is_checked("Keep time")
}

test "another tab's tempo leaves this one's beat alone" {
  tab = keeping_time()
  before = heard_beat()
  tab.store(:local, "settings", `{"sensitivity":7,"volume":70,"tempo":44}`)
  expect tab.value("Sensitivity") == "7" and tab.value("Tempo") == "30" and heard_beat() == before
}

fn guide_bearing(tab: BrowserTab) -> F64 {
  transform = tab.attribute(css(".guide"), "transform") else panic("there's no guide")
  transform[7..transform.size - 1].to_float() else panic("{transform} isn't a rotation")
}

fn expect_guide_near(tab: BrowserTab, bearing: Int) {
  expect ((guide_bearing(tab) - F64(bearing) + 180.0).floor_mod(360.0) - 180.0).abs() <= 10.0
}

test "the guide passes the middle of each sector on its click" {
  (label, strokes, rate) = each(("Free", 1, 20), ("Two", 2, 30), ("Three", 3, 37), ("Four", 4, 50))
  tab = open_tab("/")
  tab.click(label)
  tab.type("Tempo", "{rate}")
  expect tab.count(css(".guide")) == 0
  tab.click("Keep time")

  // The stand-in for the speaker asks for 200 ms before the first click.
  wait(200ms)
  for click in 0..=2 * strokes {
    expect_guide_near(tab, click * 360 / strokes)
    wait(1m / (rate * strokes))
  }

  tab.click("Keep time")
  expect tab.count(css(".guide")) == 0
}

test "the guide goes the way that the player does" {
  set_time_limit(3m)
  tab = open_tab("/")
  tab.click("Keep time")
  var mouse = grab(tab, sign: -1)

  // This takes 300 ms, so the first click was 100 ms ago, and a quarter turn takes 500.
  mouse.glide_to(0)
  wait(400ms)
  expect_guide_near(tab, 270)
}

test "the slider shows its tempo at once, and the clicks and the guide take it up on a strong one" {
  (moved_at, first, clicks): (Int, Int, List<Int>) = each(
    (2700, 6, [3000, 3500, 4000, 4375, 4750, 5125, 5500]),
    (3800, 8, [4000, 4500, 5000, 5500, 6000, 6375, 6750, 7125, 7500]),
  )

  tab = open_tab("/")
  at_first_click(tab)
  wait(Duration.from_ms(moved_at))
  tab.type("Tempo", "40")
  expect tab.texts(css(".rate")) == ["40 turns a minute"]
  expect heard_clicks(first, clicks.size) == clicks
  var time = moved_at
  for i, due in clicks {
    wait(Duration.from_ms(due - time))
    time = due
    expect_guide_near(tab, 90 * (first + i))
  }
}

test "a beat that restarts while a change is waiting has the new tempo from its first click" {
  tab = open_tab("/")
  at_first_click(tab)
  first = beat_start()
  wait(2200ms)
  tab.type("Tempo", "40")
  wait(500ms)
  (strokes, gap) = each((3, 500), (4, 375))
  if strokes == 3 {
    tab.click("Three")
  } else {
    tab.hide()
    tab.show()
  }

  expect heard_beat() == Beat(40, strokes, first + 2900)
  expect heard_clicks(0, 3) == [0, gap, 2 * gap]
}

// Its sound is heard two seconds late.
data DistantSpeaker {}

DistantSpeaker is Speaker {
  fn wake(self) {}
  fn play(self, _controls: Controls) {}
  fn prepare_beat(self) -> Speaker.prepare_beat { :ready(2150.0) }
  fn play_beat(self, _beat: Beat?) {}
}

test "a change leaves alone the clicks that a very late output has on their way"
    with Speaker = DistantSpeaker {} {
  tab = open_tab("/")
  tab.click("Four")
  tab.click("Keep time")
  wait(2150ms + 2700ms)
  tab.type("Tempo", "50")
  expect heard_clicks(8, 6) == [4000, 4500, 5000, 5500, 6000, 6300]
}
