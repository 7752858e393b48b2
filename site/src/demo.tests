import ./beat { Tempo }
import ./tunes { Tune }

test "every turn of the demonstration counts, for each pattern and each sensitivity" {
  var demo = Demo(each(Pattern.two, Pattern.three, Pattern.four))
  demo.advance(300.0 + 3.0 * usual_turn_time, bridge.thresholds(each(1..10)))
  expect demo.session.practice?.attempted == 3
  expect demo.session.practice?.run == 3
}

test "the demonstration flicks at the middle of each sector, and is marked there" {
  pattern = each(Pattern.two, Pattern.three, Pattern.four)
  spacing = 360 / pattern.strokes
  var demo = Demo(pattern), flicks = 0, was_fast = false
  while demo.session.practice?.attempted != 6 {
    before = hand_at(demo.time, pattern.strokes).bearing_from(pad_center)
    demo.advance(tick, bridge.thresholds(5))
    after = hand_at(demo.time, pattern.strokes).bearing_from(pad_center)

    // The usual threshold, of 80 turns a minute, is 0.48 degrees a millisecond.
    is_fast = (after - before).floor_mod(360.0) > 0.48 * tick
    if is_fast and not was_fast {
      error = (before - F64(flicks * spacing) + 180.0).floor_mod(360.0) - 180.0
      expect error.abs() <= 10.0
      flicks += 1
    }

    was_fast = is_fast
  }

  expect flicks >= 6 * pattern.strokes and demo.session.practice?.counted == 6
  for attempt in demo.session.practice?.recent else [] {
    for i, buzz in attempt.turn.buzzes { expect (buzz.from - 45 - i * spacing).abs() <= 10 }
  }
}

test "the left hand lifts between repeated notes, joins the others, and goes round again" {
  steps = Tune.moonlight.steps()
  expect fingering_at(-100.0, steps, 4) == Fingering {}
  expect fingering_at(380.0, steps, 4) == Fingering { place: 0, held: [5] }
  expect fingering_at(440.0, steps, 4) == Fingering { place: 0 }
  expect fingering_at(1340.0, steps, 4) == Fingering { place: 2, held: [5] }
  expect fingering_at(16.0 * usual_turn_time + 1360.0, steps, 4)
    == Fingering { place: 3, held: [7] }
}

test "to a beat, every whole turn is in time, whenever it joins and though a frame stalls" {
  pattern = each(Pattern.two, Pattern.three, Pattern.four)
  tempo = each(20, 37, 50)
  beat = Beat(tempo, pattern.strokes, 5000)
  for twentieth in -2..=20 {
    var now = 5000.0 + F64(twentieth * 3000 / tempo)
    var demo = Demo.joining(pattern, beat, now, bridge.thresholds(5))
    while demo.time < 7.0 * demo.turn_time {
      now += if 7000.0 < now < 7020.0 { 700.0 } else { 17.0 }
      demo.catch_up(now, bridge.thresholds(5))
    }

    expect demo.session.practice?.attempted == 7
    timed = demo.session.practice?.timekeeping else panic("it isn't keeping time")
    expect timed.run.length == 7 and timed.habits()?.all(lag => lag.abs() <= 10) == true
  }
}

test "it waits for a change of tempo, and then keeps to the clicks that are heard" {
  pattern = each(Pattern.two, Pattern.three, Pattern.four)
  (from, by_way_of, to) = each((20, 20, 50), (50, 50, 20), (30, 50, 21), (37, 20, 49))
  for twentieth in 0..20 {
    var beat = Beat(from, pattern.strokes, 5000), now = 5000 + twentieth * 3000 / from
    beat.change_tempo(by_way_of, now - 300)
    beat.change_tempo(to, now)
    var demo = Demo.joining(pattern, beat, F64(now), bridge.thresholds(5))
    expect demo.turn_time == 60_000.0 / F64(to) and demo.time > -3500.0
    while demo.time < 3.0 * demo.turn_time {
      now += 17
      demo.catch_up(F64(now), bridge.thresholds(5))
    }

    practice = demo.session.practice else panic("there's no pattern")
    expect practice.attempted == 3 and practice.timekeeping?.run.length == 3
    for attempt in practice.recent { expect beat.lags(attempt.turn).all(lag => lag.abs() <= 20) }
  }
}

type JoiningTime = Int where 0 <= it <= 6000

// A wheel that stopped would silence the note that she's holding.
test "it keeps the wheel turning while it waits for any change of tempo, and then is in time" (
  pattern: Pattern,
  from: Tempo,
  to: Tempo,
  joined_at: JoiningTime,
) {
  var beat = Beat(from, pattern.strokes, 0), now = F64(joined_at)
  beat.change_tempo(to, joined_at)
  var demo = Demo.joining(pattern, beat, now, bridge.thresholds(5))
  while demo.time < 2.0 * demo.turn_time {
    now += 17.0
    demo.catch_up(now, bridge.thresholds(5))
    expect demo.time > 0.0 or demo.session.crank.speed >= 15
  }

  expect demo.session.practice?.attempted == 2
    and demo.session.practice?.timekeeping?.run.length == 2
}

// At Two and 36, the fourth stroke begins at 2500 ms, which this hand reaches exactly.
test "a step that lands just on the start of a stroke doesn't break off the turn" {
  var beat = Beat(23, 2, 0)
  beat.change_tempo(36, 913)
  var demo = Demo.joining(Pattern.two, beat, 913.0, bridge.thresholds(5))
  demo.catch_up(6000.0, bridge.thresholds(5))
  expect demo.session.practice?.counted == 2
}

test "at any tempo, the hand only ever goes a little way onward in a millisecond" {
  (strokes, turn_time) = (each(2..=4), 60_000.0 / F64(each(20..=50)))
  bearings = List.filled_by(12_000, time => {
    hand_at(F64(time), strokes, turn_time: turn_time).bearing_from(pad_center)
  })

  for i in 1..bearings.size {
    expect 0.0 < (bearings[i] - bearings[i - 1]).floor_mod(360.0) < 2.0
  }
}
