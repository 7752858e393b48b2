import ./helpers { onset_at, sure }
import ./turns { Buzz }

const limits = Thresholds { start: 80, stop: 56 }

test "a shaky jerk leaves one mark, from where it began to where it was last heard" {
  var crank = Crank()
  for (bearing, speed) in [(0, 40), (10, 90), (20, 70), (30, 95), (40, 50), (50, 70)] {
    _ = crank.turn_to(bearing, 0.0, sure(speed), onset_at(4), limits)
  }

  expect crank.turns.current.buzzes == [Buzz { number: 0, from: 49, to: 75, time: 0 }]
}

test "a buzz that begins right on the line belongs to the new turn alone" {
  var crank = Crank()
  _ = crank.stop_at(300)
  _ = crank.turn_to(315, 0.0, sure(90), onset_at(315), limits)
  expect crank.settle()?.buzzes.size == 0
  expect crank.turns.current.buzzes == [Buzz { number: 0, from: 0, to: 0, time: 0 }]
}

test "a buzz that begins just before the line, and is heard after it, belongs to the old turn alone" {
  var crank = Crank()
  _ = crank.stop_at(300)
  _ = crank.turn_to(320, 0.0, sure(each(70, 90)), onset_at(314), limits)
  _ = crank.turn_to(340, 0.0, sure(90), onset_at(314), limits)
  expect crank.settle()?.buzzes == [Buzz { number: 0, from: 359, to: 359, time: 0 }]
  expect crank.turns.current.buzzes.is_empty()
}

test "a buzz that begins after slipping back into a turn that's been judged is a stray in the new one" {
  var crank = Crank()
  _ = crank.stop_at(300)
  _ = crank.turn_to(320, 0.0, sure(30), onset_at(320), limits)
  _ = crank.settle()
  _ = crank.turn_to(300, 0.0, sure(30), onset_at(300), limits)
  _ = crank.turn_to(340, 0.0, sure(90), onset_at(305), limits)
  expect crank.turns.current.buzzes == [Buzz { number: 0, from: -10, to: 25, time: 0 }]
}

test "a flick that reverses the crank is marked in the turn that it broke off" {
  var crank = Crank()
  _ = crank.stop_at(90)
  _ = crank.turn_to(40, 0.0, sure(90), onset_at(85), limits)
  expect crank.settle()?.buzzes == [Buzz { number: 0, from: 130, to: 130, time: 0 }]
  expect crank.turns.current == Turn { direction: :counterclockwise, is_whole: false }
}

test "a buzz that's in doubt for a while is marked where and when the speed first passed the threshold" {
  var crank = Crank()
  _ = crank.turn_to(0, 0.0, sure(50), onset_at(0), limits)
  _ = crank.turn_to(
    10,
    0.0,
    Motion { speed: 90, reached: 0, dropped_to: 50 },
    onset_at(4, time: 700),
    limits,
  )
  expect not crank.is_buzzing
  _ = crank.turn_to(30, 0.0, sure(90), onset_at(20, time: 730), limits)
  expect crank.turns.current.buzzes == [Buzz { number: 0, from: 49, to: 75, time: 700 }]
}
