// Moves a test's pointer round the pad, and reads back what the page marked and scored.
import test_tabs { BrowserTab, css, wait }

pub data Mouse {
  tab: BrowserTab,
  bearing: Int = 270,
  x: F64 = 260.0,
  y: F64 = 225.0,
  sign: Int = 1,
}

// Takes hold of the handle at nine o'clock.
pub fn grab(tab: BrowserTab, x: F64 = 260.0, y: F64 = 225.0, sign: Int = 1) -> Mouse {
  mouse = Mouse { tab, x, y, sign }
  mouse.point()
  tab.pointer_down()
  mouse
}

// With a sign of -1, all of the mouse's moves are mirrored, so it goes counterclockwise.
pub fn Mouse.point(self) {
  angle = F64(@sign * @bearing).to_radians()
  @tab.point_at(css("#pad"), @x + 110.0 * angle.sin(), @y - 110.0 * angle.cos())
}

// Goes on by 15 degrees in this time. The speed is then 2500 / ms, in turns a minute.
pub fn Mouse.step(edit self, time: Duration) {
  wait(time)
  @bearing = (@bearing + 15) % 360
  @point()
}

// Goes on to `bearing` at 50 turns a minute, which is too slow to buzz at the usual sensitivity.
pub fn Mouse.glide_to(edit self, bearing: Int) {
  while @bearing != bearing { @step(50ms) }
}

// Jerks onward from `bearing`, and ends up 45 degrees further on. A real hand needs a moment to
// speed up, so a jump this sudden is marked a degree early.
pub fn Mouse.jerk_at(edit self, bearing: Int) {
  @glide_to(bearing)
  @step(5ms)
  @glide_to((bearing + 45) % 360)
}

// Starting from the line at 315, goes once round with a buzz at each bearing.
pub fn Mouse.play_turn(edit self, bearings: [Int]) {
  @glide_to(330)
  for bearing in bearings { @jerk_at(bearing) }
  @glide_to(315)
}

// Leads in, makes a turn of Two in `turn_time` for each of `lags`, and lets go. The second buzz is
// that long after the half turn, or is left out for none. The steps are coarse, since each one
// takes a browser a while.
pub fn play_turns_of_two(tab: BrowserTab, turn_time: Duration, lags: [Duration?]) {
  var mouse = lead_in(tab)
  for lag in lags {
    to_second = turn_time / 2 + (lag else 0ms)
    mouse.stroke(to_second, is_flicked: true)
    mouse.stroke(turn_time - to_second, is_flicked: lag is not none)
  }

  tab.pointer_up()
}

// Takes hold, and reaches the top 200 ms later. If a beat has only just been started, that's when
// the stand-in for the speaker has its first click.
pub fn lead_in(tab: BrowserTab) -> Mouse {
  var mouse = grab(tab)
  mouse.leap(90, 200ms, steps: 2)
  mouse
}

// Goes half a turn in this time.
pub fn Mouse.stroke(edit self, time: Duration, is_flicked: Bool = true) {
  flick_time = if is_flicked { 20ms } else { time / 4 }
  @leap(45, flick_time, steps: 1)
  @leap(135, time - flick_time, steps: 3)
}

fn Mouse.leap(edit self, degrees: Int, time: Duration, steps: Int = 1) {
  for step in 0..steps {
    // A browser waits whole milliseconds, and these have to add up.
    wait(Duration.from_ms(time.ms() * (step + 1) / steps - time.ms() * step / steps))
    @bearing = (@bearing + degrees / steps) % 360
    @point()
  }
}

// The turns that counted, the turns in a row, and the best run. With a beat, it goes on to the
// turns in time, the run in time, and the fastest tempo.
pub fn tally(tab: BrowserTab) -> List<Text> { tab.texts(css(".scoreboard dd")) }

pub fn number_in(tab: BrowserTab, selector: Str, attribute: Str) -> F64 {
  text = tab.attribute(css(selector), attribute) else panic("{selector} has no {attribute}")
  text.to_float() else panic("{text} isn't a number")
}

// The bearings of the marks that are drawn inside the elements that match.
pub fn marks_in(tab: BrowserTab, selector: Str) -> List<Int> {
  List.filled_by(tab.count(css("{selector} .mark")), i => {
    dot = "{selector} .mark:nth-child({i + 1}) circle"
    angle = number_in(tab, dot, "cx").atan2(-number_in(tab, dot, "cy"))
    angle.to_degrees().round().to_int_clamped(-180, 180).floor_mod(360)
  })
}

// Reads "50 ms behind" as 50, and "50 ms ahead" as -50.
pub fn lag_in(words: Str) -> Int {
  size = words.cut(' ').0.to_int() else panic("{words} isn't a time")
  if words.contains(" ms ahead") { -size } else { size }
}
