import ./helpers { turn_at }

// At two strokes and tempo 30, this turn's clicks are at 0 and 1000.
fn Timekeeping.play(edit self, first_lag: Int, second_lag: Int) -> Timing? {
  @record(turn_at([first_lag, 1000 + second_lag]), 0)
}

test "any other turn ends a run in time, even one that's broken off or has no beat" {
  var score = Timekeeping(:two, 30)
  for _ in 0..2 { expect score.play(0, 0) == Timing.in_time }
  match each("off the beat", "too few", "broken off", "no beat") {
    "off the beat" => expect score.play(0, 81) == Timing.off_beat(1, 81)
    "too few" => expect score.record(turn_at([0]), 0) is none
    "broken off" => expect score.record(Turn { ..turn_at([0, 1000]), is_whole: false }, 0) is none
    else => expect score.record(turn_at([0, 1000]), none) == Timing.no_beat
  }

  _ = score.play(0, 0)
  expect (score.in_time, score.streak, score.longest_streak) == (3, 1, 2)
}

test "a habit is the middle value of the last five turns that counted" {
  var score = Timekeeping(:two, 30)
  for lag in [-400, 300, 10, -20] { _ = score.play(lag, 7 - lag) }
  _ = score.record(turn_at([0]), 0)
  expect score.turns_needed_for_habits() == 1 and score.habits() is none
  _ = score.play(40, -33)
  expect score.habits() == [10, -3]

  // The oldest turn drops out.
  _ = score.play(90, -83)
  expect score.habits() == [40, -33]
}
