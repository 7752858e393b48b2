import ./helpers { turn_at }

const steady = Beat(30, 2, 0)

// At two strokes and tempo 30, this turn's clicks are at `from` and 1000 later.
fn Timekeeping.play(edit self, first_lag: Int, second_lag: Int, from: Int = 0) -> Timing? {
  @record(turn_at([from + first_lag, from + 1000 + second_lag]), steady)
}

test "any other turn ends a run in time, even one that's broken off or has no beat" {
  var score = Timekeeping(:two)
  for from in [0, 2000] { expect score.play(0, 0, from: from) == Timing.in_time }
  expect score.run.length == 2
  match each("off the beat", "too few", "broken off", "no beat") {
    "off the beat" => expect score.play(0, 81) == Timing.off_beat(1, 81)
    "too few" => expect score.record(turn_at([0]), steady) is none
    "broken off" =>
      expect score.record(Turn { ..turn_at([0, 1000]), is_whole: false }, steady) is none
    else => expect score.record(turn_at([0, 1000]), none) == Timing.no_beat
  }

  // No strong click has gone by, so it's only that turn which has ended the run.
  _ = score.play(0, 0, from: 4000)
  expect (score.in_time, score.run.length, score.run.length_at_tempo) == (3, 1, 1)
}

test "a habit is the middle value of the last five turns that counted" {
  var score = Timekeeping(:two)
  for lag in [-400, 300, 10, -20] { _ = score.play(lag, 7 - lag) }
  _ = score.record(turn_at([0]), steady)
  expect score.turns_needed_for_habits() == 1 and score.habits() is none
  _ = score.play(40, -33)
  expect score.habits() == [10, -3]

  // The oldest turn drops out.
  _ = score.play(90, -83)
  expect score.habits() == [40, -33]
}

// Plays a turn on the clicks at each of `tempos`, with each change chosen a turn ahead.
fn played_at(tempos: [Tempo]) -> Timekeeping {
  var score = Timekeeping(:two), beat = Beat(tempos[0], 2, 0)
  for turn in 0..tempos.size {
    times = [beat.time_of(2 * turn), beat.time_of(2 * turn + 1)]

    // So the next turn's tempo is waiting as this one is judged, and 50 is after the last.
    beat.change_tempo(tempos.get(turn + 1) else 50, times[0])
    expect score.record(turn_at(times), beat) == Timing.in_time
  }

  score
}

test "a run in time carries on through a change, but only six in a row at one tempo earn it" {
  score = played_at([20, 20, 20, 20, 20, 50])
  expect score.run.length == 6 and score.fastest is none and score.habits() == [0, 0]
  expect played_at([50, 50, 50, 20, 20, 20]).fastest is none
  expect played_at([40, 40, 40, 41, 40, 40, 40]).fastest is none
  expect played_at([30, 30, 30, 30, 30, 30]).fastest == 30
  expect played_at([30, 30, 30, 30, 30, 30, 40, 40, 40, 40, 40]).fastest == 30
  expect played_at([30, 30, 30, 30, 30, 30, 40, 40, 40, 40, 40, 40]).fastest == 40
  expect played_at([40, 40, 40, 40, 40, 40, 30, 30, 30, 30, 30, 30]).fastest == 40
}

type Rest = Int where 1 <= it <= 5

// What can come between two turns in time. A turn may also be played on the same click again.
type Interlude = rest(Rest) | same_click | restart | new_tempo(Tempo)
type Spell = Int where 1 <= it <= 7

// This goes by the clock, and knows nothing of how the clicks are numbered.
test "a run is of turns that each begin as the last one's clicks end, and six at a tempo earn it" (
  spells: List<(Spell, Interlude)>,
) {
  var score = Timekeeping(:two), beat = Beat(30, 2, 0), click = 0
  var due: Int? = none, run = List<Int>(), earned = 0
  for (turns, interlude) in spells {
    for _ in 0..turns {
      times = [beat.time_of(click), beat.time_of(click + 1)]
      expect score.record(turn_at(times), beat) == Timing.in_time
      if due != times[0] { run.clear() }
      run.push(beat.tempo_at(click))
      if run.size >= 6 and Set.of(run[run.size - 6..]).size == 1 {
        earned = max(earned, beat.tempo_at(click))
      }

      expect score.run.length == run.size and (score.fastest else 0) == earned
      click += 2
      due = beat.time_of(click)
    }

    match interlude {
      :rest(clicks) => click += 2 * clicks
      :same_click => click -= 2
      :new_tempo(tempo) => beat.change_tempo(tempo, beat.time_of(click - 2))
      // The next turn has the number that it would have had, but in another beat.
      :restart => {
        beat = Beat(beat.tempo_at(click), 2, beat.time_of(click) + 1)
      }
    }
  }
}
