import ./turns { Buzz }

const limits = Thresholds { start: 80, stop: 56 }

test "a shaky jerk leaves one mark, from where it began to where it was last heard" {
  var crank = Crank()
  for (bearing, speed) in [(0, 40), (10, 90), (20, 70), (30, 95), (40, 50), (50, 70)] {
    _ = crank.turn_to(bearing, speed, limits)
  }

  expect crank.turns.current.buzzes == [Buzz { number: 0, from: 55, to: 75 }]
}

test "a buzz that begins right on the line belongs to the new turn alone" {
  var crank = Crank()
  _ = crank.stop_at(300)
  _ = crank.turn_to(315, 90, limits)
  expect crank.settle()?.buzzes.size == 0
  expect crank.turns.current.buzzes == [Buzz { number: 0, from: 0, to: 0 }]
}
