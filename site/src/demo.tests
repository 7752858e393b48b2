import ./tunes { Tune }

test "every turn of the demonstration counts, for each pattern and each sensitivity" {
  var demo = Demo(each(Pattern.two, Pattern.three, Pattern.four))
  demo.advance(300.0 + 3.0 * turn_time, bridge.thresholds(each(1..10)))
  expect demo.session.practice?.attempted == 3
  expect demo.session.practice?.streak == 3
}

test "the left hand lifts between repeated notes, joins the others, and goes round again" {
  steps = Tune.moonlight.steps()
  expect fingering_at(-100.0, steps, 4) == Fingering {}
  expect fingering_at(380.0, steps, 4) == Fingering { place: 0, held: [5] }
  expect fingering_at(440.0, steps, 4) == Fingering { place: 0 }
  expect fingering_at(1340.0, steps, 4) == Fingering { place: 2, held: [5] }
  expect fingering_at(16.0 * turn_time + 1360.0, steps, 4) == Fingering { place: 3, held: [7] }
}
