import test_tabs { BrowserTab, css, open_blank_tab, open_tab, wait }
import ./ears { SilentSpeaker }
import ./flicks { Flicker }
import ./gestures { Mouse, grab, lag_in, lead_in, marks_in, number_in, play_turns_of_two, tally }
import ./speaker { Speaker }

with test_tabs, Speaker = SilentSpeaker {}

// A verdict may come this long after the line.
const verdict_wait = 150ms

fn at_the_line(tab: BrowserTab, sign: Int = 1) -> Mouse {
  var mouse = grab(tab, sign: sign)
  mouse.glide_to(315)
  mouse
}

test "clean turns build a run, a late buzz ends it, and the best run is remembered" {
  set_time_limit(3m)
  tab = open_tab("/")
  var mouse = at_the_line(tab)
  expect tally(tab) == ["0 of 0", "0", "0"]
  mouse.play_turn([0, 180])
  mouse.play_turn([345, 210])
  wait(verdict_wait)
  expect tab.is_visible("That counts: a clean coup de deux.")
  mouse.play_turn([0, 240])
  wait(verdict_wait)
  expect tab.is_visible("Buzz 2 came late.")
  mouse.play_turn([0, 180])
  wait(verdict_wait)
  expect tally(tab) == ["3 of 4", "1", "2"]

  expect tab.count(css("li .counted")) == 3
  expect marks_in(tab, "li:nth-child(3) .missed") == [359, 239]
  expect marks_in(tab, "li:nth-child(1) .counted") == [359, 179]
  expect marks_in(tab, "li:nth-child(2) .counted") == [344, 209]

  // The dial's outermost ring is that second turn too.
  expect marks_in(tab, ".earlier + .earlier + .earlier") == [344, 209]
  expect tab.count(css(".missed .hit:first-child, .missed .stray:last-child")) == 2
  expect tab.count(css("li .hit")) == 7 and tab.count(css("li .stray")) == 1

  tab.pointer_up()
  tab.reload()
  expect tally(tab) == ["0 of 0", "0", "2"]
  tab.click("Three")
  expect tally(tab) == ["0 of 0", "0", "0"]
}

test "a coup de quatre counts, and a coup de deux doesn't pass for one" {
  set_time_limit(3m)
  tab = open_tab("/")
  tab.click("Four")
  expect tab.texts(css(".stroke-number")) == ["1", "2", "3", "4"]
  var mouse = at_the_line(tab)
  mouse.play_turn([0, 90, 180, 270])
  mouse.play_turn([0, 180])
  wait(verdict_wait)
  expect tab.is_visible("Only 2 buzzes of 4. Slow down between flicks.")
  expect tally(tab) == ["1 of 2", "0", "1"]
}

test "cranking counterclockwise mirrors the sectors, and counts too" {
  set_time_limit(3m)
  tab = open_tab("/")
  tab.click("Three")
  expect number_in(tab, ".stroke-number:nth-child(2)", "x").is_near(60.6, 0.1)
  var mouse = at_the_line(tab, sign: -1)
  mouse.play_turn([])
  mouse.play_turn([0, 120, 240])
  wait(verdict_wait)
  expect number_in(tab, ".stroke-number:nth-child(2)", "x").is_near(-60.6, 0.1)
  expect marks_in(tab, "li .counted") == [1, 241, 121]
}

test "a sector is drawn as wide as it's judged" {
  tab = open_tab("/")
  tab.click("Four")

  // The second runs from 60 to 120 degrees, at a radius of 170.
  outline = tab.attribute(css("#pad .sector:nth-child(2)"), "d") else ""
  expect outline.starts_with("M 147.2,-85.0 A 170 170 0 0 1 147.2,85.0 ")
}

test "letting go before the line scores nothing, even if the turn is then finished" {
  set_time_limit(3m)
  tab = open_tab("/")
  var mouse = at_the_line(tab)
  mouse.play_turn([0, 180])
  mouse.jerk_at(0)
  mouse.jerk_at(180)
  tab.pointer_up()
  tab.pointer_down()
  mouse.glide_to(330)
  expect tally(tab) == ["1 of 1", "0", "1"]

  // Choosing the same pattern again keeps the score.
  tab.pointer_up()
  tab.click("Two")
  expect tally(tab) == ["1 of 1", "0", "1"]
}

test "a turn is part of the best run even if another pattern is chosen right at the line" {
  set_time_limit(3m)
  tab = open_tab("/")
  var mouse = at_the_line(tab)
  mouse.play_turn([0, 180])
  tab.press_in("Three", "enter")
  expect tally(tab) == ["0 of 0", "0", "0"]
  tab.press_in("Two", "enter")
  expect tally(tab) == ["0 of 0", "0", "1"]
}

test "free play marks buzzes without judging them" {
  tab = open_tab("/")
  tab.click("Free")
  var mouse = at_the_line(tab)
  mouse.play_turn([90])
  expect tab.count(css(".mark")) == 1
  expect tab.count(css(".sector, .hit, .stray")) == 0 and tally(tab).is_empty()
}

test "smooth flicks at each quarter count, even if the hand lets go right at the line" {
  set_time_limit(3m)
  tab = open_tab("/")
  tab.click("Four")
  flicker = Flicker { pattern: :four }

  // This runs from just before one lap's last flick to the first report past the next lap's line.
  for time in 1496..=3592 by 16 {
    wait(16ms)
    point = flicker.point_at(F64(time))
    tab.point_at(css("#pad"), point.x, point.y)
    if time == 1496 { tab.pointer_down() }
  }

  tab.pointer_up()
  expect tab.texts(css(".remark")) == ["That counts: a clean coup de quatre."]
  expect tally(tab) == ["1 of 1", "0", "1"]
  marks = marks_in(tab, "li .counted")
  expect marks.size == 4
  for i, mark in marks { expect (mark - (8 + 90 * i)).abs() <= 10 }
}

test "with a beat, a turn is in time, off the beat or a miss, and a tap shows why" {
  set_time_limit(3m)
  tab = open_blank_tab()
  tab.add_touch_screen()
  tab.resize(390, 800)
  tab.visit("/")
  tab.set_frame_rate(10)
  tab.click("Keep time")
  play_turns_of_two(tab, 2s, [0ms, -200ms, none, 50ms])
  expect tally(tab)[..5] == ["3 of 4", "0", "2", "2 of 4", "0"]
  expect tab.texts(css(".remark")) == ["In time: a clean coup de deux."]

  // Each outcome has its own sign, as well as its own color.
  signs = [1, 2, 3, 4].map(turn => tab.attribute(css("li:nth-child({turn}) .sign"), "d") else "")
  expect Set.of(signs).size == 3 and signs[0] == signs[3]

  second = css("li:nth-child(2) button")
  tab.tap(second)
  words = tab.texts(css(".remark.off-beat"))[0]
  expect words.starts_with("Right places, but buzz 2 was ")
  expect words.ends_with(" ms ahead of the beat.") and (lag_in(words[29..]) + 200).abs() <= 20
  expect tab.name_of(second) == "Turn 2. {words}"
  expect not tab.overflows_horizontally(css("html"))
}

test "with no beat, the keyboard can choose a turn too, whose reason stays until the next verdict" {
  set_time_limit(3m)
  tab = open_tab("/")
  tab.set_frame_rate(10)
  play_turns_of_two(tab, 2s, [none, -200ms])
  expect tally(tab) == ["1 of 2", "0", "1"]
  expect tab.texts(css(".remark")) == ["That counts: a clean coup de deux."]
  tab.press_in(css("li:nth-child(1) button"), "enter")
  expect tab.texts(css(".remark")) == ["Only 1 buzz of 2. Slow down between flicks."]
  play_turns_of_two(tab, 2s, [0ms])
  expect tab.texts(css(".remark")) == ["That counts: a clean coup de deux."]
}

test "the whole score carries on as X takes the tempo from 30 to 40 in mid-turn" {
  set_time_limit(3m)
  tab = open_tab("/")
  tab.set_frame_rate(10)
  tab.click("Keep time")
  var mouse = lead_in(tab)
  for _ in 0..3 { mouse.stroke(1s) }
  for _ in 0..10 { tab.press("x") }
  mouse.stroke(1s)
  for _ in 0..6 { mouse.stroke(750ms) }
  expect tally(tab) == ["5 of 5", "5", "5", "5 of 5", "5", ""]
  expect tab.count(css("li .counted")) == 5
  expect tab.texts(css(".habits dd")).map(words => lag_in(words).abs() <= 20) == [true, true]

  // The run is six long after the next turn, but it takes three turns to make six at 40.
  for turns_at_40 in 4..=6 {
    for _ in 0..2 { mouse.stroke(750ms) }
    expect tally(tab)[4..] == ["{2 + turns_at_40}", if turns_at_40 == 6 { "40" } else { "" }]
  }
}
