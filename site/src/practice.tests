import ./helpers { turn_with }

test "a miss ends the run, and only the last six attempts are kept" {
  var practice = Practice(:two)
  for second_buzz in [225, 225, 225, 225, 300, 225, 225] {
    practice.record(turn_with([45, second_buzz]))
  }

  expect (practice.attempted, practice.counted, practice.run) == (7, 6, 2)
  expect practice.recent.map(attempt => attempt.number) == [2, 3, 4, 5, 6, 7]
  expect practice.recent[3].verdict == :late(1)
}

test "a turn that's broken off ends the run, but isn't an attempt" {
  var practice = Practice(:two)
  practice.record(turn_with([45, 225]))
  practice.record(Turn { ..turn_with([45, 225]), is_whole: false })
  expect (practice.attempted, practice.counted, practice.run) == (1, 1, 0)
}
