import ./helpers { turn_at }

// Its clicks are at 1000, 1500, 2000 and so on, and the strong ones are at 1000, 3000 and 5000.
const four = Beat { tempo: 30, strokes: 4, start: 1000 }

test "at three strokes and tempo 37, the 112th click is strong, and a minute after the first" {
  beat = Beat { tempo: 37, strokes: 3, start: 250 }
  expect beat.time_of(111) == 60_250 and beat.is_strong(111)
  expect not beat.is_strong(each(110, 112))
  expect beat.time_of(111 * 60 * 24) == 250 + 24 * 3_600_000
}

test "a first buzz belongs to the nearest strong click, or the earlier of two" {
  expect four.nearest_turn(each(-5000, 999, 1000, 1500, 2000)) == 0
  expect four.nearest_turn(each(2001, 3000, 4000)) == 1
  expect four.nearest_turn(4001) == 2
}

test "the other buzzes belong to the following clicks, even if they're on later ones" {
  expect four.lags(turn_at([2990, 4000, 4500, 4510])) == [-10, 500, 500, 10]
  expect four.lags(turn_at([3500, 4000, 4500, 5000])) == [500, 500, 500, 500]
}

test "80 ms either way is in time, and 81 isn't" {
  expect four.judge(turn_at([2920, 3580, 3920, 4580])) == :in_time
  expect four.judge(turn_at([2919, 3580, 3920, 4580])) == :off_beat(0, -81)
  expect four.judge(turn_at([2920, 3580, 3920, 4581])) == :off_beat(3, 81)
}

test "a miss names the furthest buzz, and the first of equals" {
  expect four.judge(turn_at([3100, 3300, 4200, 4500])) == :off_beat(1, -200)
  expect four.judge(turn_at([3100, 3300, 4201, 4500])) == :off_beat(2, 201)
}
