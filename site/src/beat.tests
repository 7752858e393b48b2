import ./helpers { turn_at }

// Its clicks are at 1000, 1500, 2000 and so on, and the strong ones are at 1000, 3000 and 5000.
const four = Beat(30, 4, 1000)

test "at three strokes and tempo 37, the 112th click is strong, and a minute after the first" {
  beat = Beat(37, 3, 250)
  expect beat.time_of(111) == 60_250 and beat.is_strong(111)
  expect not beat.is_strong(each(110, 112))
  expect beat.time_of(111 * 60 * 24) == 250 + 24 * 3_600_000
}

test "a first buzz belongs to the nearest strong click, or the earlier of two" {
  expect four.nearest_turn(each(-5000, 999, 1000, 1500, 2000)) == 0
  expect four.nearest_turn(each(2001, 3000, 4000)) == 1
  expect four.nearest_turn(4001) == 2
}

test "the other buzzes belong to the following clicks, even if they're on later ones" {
  expect four.lags(turn_at([2990, 4000, 4500, 4510])) == [-10, 500, 500, 10]
  expect four.lags(turn_at([3500, 4000, 4500, 5000])) == [500, 500, 500, 500]
}

test "80 ms either way is in time, and 81 isn't" {
  expect four.judge(turn_at([2920, 3580, 3920, 4580])) == :in_time
  expect four.judge(turn_at([2919, 3580, 3920, 4580])) == :off_beat(0, -81)
  expect four.judge(turn_at([2920, 3580, 3920, 4581])) == :off_beat(3, 81)
}

test "a miss names the furthest buzz, and the first of equals" {
  expect four.judge(turn_at([3100, 3300, 4200, 4500])) == :off_beat(1, -200)
  expect four.judge(turn_at([3100, 3300, 4201, 4500])) == :off_beat(2, 201)
}

// Four at tempo 30 from time 0, with each of these tempos chosen at its time.
fn changed(choices: [(Int, Tempo)]) -> Beat {
  var beat = Beat(30, 4, 0)
  for (now, tempo) in choices { beat.change_tempo(tempo, now) }
  beat
}

fn Beat.times(self, from: Int, count: Int, step: Int = 1) -> List<Int> {
  List.filled_by(count, i => @time_of(from + i * step))
}

test "a new tempo is taken up at the first strong click that's at least half a second away" {
  expect changed([(each(1501, 2700, 3500), 40)]).times(6, 7)
    == [3000, 3500, 4000, 4375, 4750, 5125, 5500]
  expect changed([(each(3501, 3800, 5500), 40)]).times(8, 9)
    == [4000, 4500, 5000, 5500, 6000, 6375, 6750, 7125, 7500]
}

test "of the changes that fall to one strong click, the last wins" {
  expect changed([(2200, 31), (2500, 32), (2800, 33), (3200, 32)]).times(8, 3, step: 4)
    == [4000, 5875, 7750]
  expect changed([(2200, 50), (3200, 30)]).times(0, 20) == changed([]).times(0, 20)
}

test "a change that's too late to replace a waiting one follows it" {
  expect changed([(3400, 50), (3600, 20)]).times(8, 4, step: 4) == [4000, 5200, 8200, 11_200]
}

test "a change well before the first click is taken up there" {
  expect changed([(-500, 40)]) == Beat(40, 4, 0)
}

test "a turn is judged by the clicks that it was played to, though the tempo has changed since" {
  beat = changed([(4500, 40), (6100, 20), (9000, 50)])
  expect beat.judge(turn_at([4000, 4500, 5000, 5500])) == :in_time
  expect beat.judge(turn_at([6000, 6375, 6750, 7125])) == :in_time
  expect beat.judge(turn_at([6000, 6500, 7000, 7500])) == :off_beat(3, 375)
  expect [6750, 6751, 9000, 9001].map(time => beat.nearest_turn(time)) == [3, 4, 4, 5]
}

test "a change at every turn for hours adds up to no drift" {
  var beat = Beat(37, 3, 0)
  for turn in 0..3034 {
    beat.change_tempo([41, 37][turn % 2], beat.time_of(turn * 3))
  }

  // There have been 37 times 41 turns at each tempo.
  expect beat.time_of(3034 * 3) == (41 + 37) * 60_000
}

// This plays the clicks one by one, and at each strong one looks for the last choice that's at
// least half a second old. Its times aren't rounded.
fn model_clicks(strokes: Int, choices: [(Int, Tempo)], count: Int) -> List<F64> {
  var times: List<F64> = [0.0], tempo: Tempo = 30
  for click in 0..count {
    time = times[click]
    if click % strokes == 0
        and choices.last_where(it => F64(it.0 + 500) <= time + 1e-6) is some(last) {
      tempo = last.1
    }

    times.push(time + 60_000.0 / F64(tempo * strokes))
  }

  times
}

test "the clicks and the guide match a plain model" (strokes: Strokes, steps: List<(u8, Tempo)>) {
  var beat = Beat(30, strokes, 0), choices = List<(Int, Tempo)>(), now = -600
  for (pause, tempo) in steps {
    now += Int(pause) * 10
    beat.change_tempo(tempo, now)
    choices.push((now, tempo))
  }

  times = model_clicks(strokes, choices, (now / 1200 + 4) * strokes)
  for click, time in times {
    expect -1e-6 < time - F64(beat.time_of(click)) < 1.0
    expect beat.turns_by(time).is_near(F64(click) / F64(strokes), 0.001)

    // The guide doesn't jump.
    expect 0.0 < beat.turns_by(time + 1.0) - beat.turns_by(time - 1.0) < 0.003
  }
}
