// Whole practices to a beat, from the pointer's reports to the score.
import ./beat { Beat, Tempo, Timing }
import ./coach
import ./feeds { steady_frames, usual_limits }
import ./pattern { Pattern }
import ./practice { Attempt, Practice }
import ./rhythms { Rhythm, behind_clicks, on_clicks }
import ./session { Session }
import ./timekeeping { Timekeeping }

fn scores(session: Session) -> (Practice, Timekeeping) {
  practice = session.practice else panic("there's no pattern")
  (practice, practice.timekeeping else panic("there's no tempo"))
}

fn expect_habits(timed: Timekeeping, lags: [Int]) {
  habits = timed.habits() else panic("there are no habits yet")
  expect habits.size == lags.size
  for i, lag in lags { expect (habits[i] - lag).abs() <= 20 }
}

fn expect_off_beat(attempt: Attempt, stroke: Int, lag: Int) {
  expect attempt.timing is some(:off_beat(named, by_ms))
    and named == stroke
    and (by_ms - lag).abs() <= 20
}

test "flicks on their own clicks are in time, at every pattern and tempo, in either direction" {
  (pattern, tempo) = (each(Pattern.two, Pattern.three, Pattern.four), each(20..=50))
  rhythm = Rhythm { ..on_clicks(pattern, tempo, 6), sign: each(1, -1) }
  (practice, timed) = scores(rhythm.play_at(tempo))
  expect (practice.counted, practice.attempted, timed.in_time, timed.run.length) == (6, 6, 6, 6)
  expect_habits(timed, List.filled(pattern.strokes, 0))
}

test "flicks 50 ms behind their clicks are in time, but not those 110 ms or a whole click behind" {
  (lag, in_time) = each((50, 6), (110, 0), (500, 0))
  (practice, timed) = scores(behind_clicks(:four, 30, 6, (_, _) => F64(lag)).play_at(30))
  expect (practice.counted, practice.longest_run, timed.in_time) == (6, 6, in_time)
  expect_habits(timed, [lag, lag, lag, lag])
}

// The turns take 1.5 and 2.5 seconds alternately.
fn lurching() -> Rhythm {
  behind_clicks(:four, 30, 6, (turn, stroke) => {
    -125.0 * F64(if turn % 2 == 0 { stroke } else { 4 - stroke })
  })
}

test "lurching turns count, but none is in time" {
  (practice, timed) = scores(lurching().play_at(30))
  expect (practice.counted, practice.attempted, timed.in_time) == (6, 6, 0)
  for i, attempt in practice.recent {
    if i % 2 == 0 { expect_off_beat(attempt, 3, -375) } else { expect_off_beat(attempt, 0, -500) }
  }
}

test "with no tempo, they count with no word of timing" {
  session = lurching().play_at(none)
  expect session.beat is none and session.practice?.timekeeping is none
  expect session.practice?.recent.map(attempt => coach.remark(attempt, :four))
    == List.filled(6, "That counts: a clean coup de quatre.")
}

test "flicks on their clicks but outside their sectors aren't in time, and make no habits" {
  (practice, timed) = scores(Rhythm { ..on_clicks(:four, 30, 6), past: 35.0 }.play_at(30))
  expect (practice.counted, practice.attempted, timed.in_time) == (0, 6, 0)
  for attempt in practice.recent { expect coach.remark(attempt, :four) == "Buzz 1 came late." }
  expect timed.turns_needed_for_habits() == 5
}

test "one bad buzz ends a run, but isn't a habit" {
  turns = each(4, 5)
  rhythm = behind_clicks(:four, 30, turns, (turn, stroke) => {
    [0.0, -50.0, if turn == 2 { 200.0 } else { 50.0 }, 0.0][stroke]
  })

  (practice, timed) = scores(rhythm.play_at(30))
  expect_off_beat(practice.recent[2], 2, 200)
  if turns == 4 {
    expect timed.turns_needed_for_habits() == 1 and timed.habits() is none
  } else {
    expect_habits(timed, [0, -50, 50, 0])
    expect (practice.counted, timed.in_time, timed.run.length) == (5, 4, 2)
  }
}

test "a beat that starts afresh times the turns that follow, and leaves the earlier ones alone" {
  var session = on_clicks(:four, 30, 2).play_at(30)
  session.let_go()
  session.set_beat_start(70_700)
  on_clicks(:four, 30, 1).play_in(edit session, 72_700)
  (practice, timed) = scores(session)
  expect practice.recent.map(attempt => attempt.timing) == List.filled(3, some(Timing.in_time))
  expect (timed.in_time, timed.run.length) == (3, 1)
}

test "the beat and its changes of tempo never change a buzz, a mark, a verdict or a run" (
  pattern: Pattern,
  tempo: Tempo,
  lags: (i8, i8, i8),
  past: i8,
  choices: List<(u8, Tempo)>,
) {
  uneven = behind_clicks(pattern, 30, 3, (turn, stroke) => {
    F64([lags.0, lags.1, lags.2][(turn + stroke) % 3])
  })

  rhythm = Rhythm { ..uneven, past: F64(past) / 4.0 }
  tempos = choices.map(((step, choice)) => (Int(step) * 25, choice)).sorted()
  (timed, plain) = (Rhythm { ..rhythm, tempos }.play_at(tempo), rhythm.play_at(none))
  expect timed.crank == plain.crank and timed.log == plain.log
  expect timed.practice?.longest_run == plain.practice?.longest_run
  expect timed.practice?.recent.map(attempt => Attempt { ..attempt, timing: none })
    == plain.practice?.recent
}

// A flick at each of these times, while the tempo goes from 30 to 40 in ten steps from 4.2 seconds.
fn speeding_up(times: List<F64>) -> Rhythm {
  Rhythm { times, tempos: List.filled_by(10, i => (4200 + 111 * i, 31 + i)) }
}

fn evenly(from: Int, gap: Int, count: Int) -> List<F64> {
  List.filled_by(count, i => F64(from + i * gap))
}

test "a hand that speeds up with the beat keeps its counts, its runs and its habits" {
  session = speeding_up(evenly(2000, 500, 8) + evenly(6000, 375, 12)).play_at(30)
  (practice, timed) = scores(session)
  expect (practice.counted, practice.attempted, timed.in_time) == (5, 5, 5)
  expect (practice.run, timed.run.length, practice.recent.size) == (5, 5, 5)
  expect_habits(timed, [0, 0, 0, 0])
  expect session.hand is not none
}

test "a hand that keeps its old pace falls behind the new beat" {
  (practice, timed) = scores(speeding_up(evenly(2000, 500, 12)).play_at(30))
  expect (practice.counted, practice.attempted, timed.in_time) == (3, 3, 2)
  expect_off_beat(practice.recent[2], 3, 375)
}

test "the new tempo is earned by its own sixth turn, and not by the run's" {
  (turns, earned) = each((5, none), (6, some(40)))
  (_, timed) = scores(speeding_up(evenly(2000, 500, 8) + evenly(6000, 375, 4 * turns)).play_at(30))
  expect timed.run.length == 2 + turns and timed.fastest == earned
}

test "with the switch off, a change of tempo keeps the score and starts no beat" {
  session = Rhythm { ..on_clicks(:four, 30, 3), tempos: [(3000, 31)] }.play_at(none)
  expect session.practice?.counted == 3 and session.practice?.attempted == 3
  expect session.beat is none and session.tempo is none
}

test "a tempo that's chosen while the beat is silent starts the next one" {
  var session = Session(Pattern.four, tempo: 30)
  session.change_tempo(40, 1000)
  expect session.beat is none
  session.set_beat_start(1200)
  expect session.beat == Beat(40, 4, 1200)
}

// At Four and 50, plays a turn on each of these strong clicks, and creeps on through the rests.
fn on_strong_clicks(strong_clicks: [Int]) -> (Practice, Timekeeping) {
  scores(Rhythm { times: strong_clicks.flat_map(turn => evenly(1200 * turn, 300, 4)) }.play_at(50))
}

test "six turns in time with rests between them all count, but earn no tempo" {
  apart = each(2, 4)
  (practice, timed) = on_strong_clicks(List.filled_by(6, i => apart * (i + 1)))
  expect (practice.counted, practice.attempted, practice.run, timed.in_time) == (6, 6, 6, 6)
  expect timed.run.length == 1 and timed.fastest is none
  expect_habits(timed, [0, 0, 0, 0])
}

test "after a rest, the run in time starts again from 1, and takes six more to earn the tempo" {
  turns = each(1..=9)
  (_, timed) = on_strong_clicks([2, 3, 4, 6, 7, 8, 9, 10, 11][..turns])
  expect timed.run.length == [1, 2, 3, 1, 2, 3, 4, 5, 6][turns - 1]
  expect timed.fastest == (if turns == 9 { some(50) } else { none })
}

test "after a turn that's behind, the run in time starts again, and takes six more to earn the tempo" {
  rhythm = behind_clicks(:four, 50, 10, (turn, _) => if turn == 3 { 110.0 } else { 0.0 })
  var session = Session(Pattern.four, tempo: 50), at_verdicts = List<(Int, Tempo?)>()
  session.set_beat_start(0)
  steady_frames(rhythm.reports(2400)).watch(edit session, usual_limits, (_, latest) => {
    if latest.practice?.attempted == at_verdicts.size { return }
    (_, timed) = scores(latest)
    at_verdicts.push((timed.run.length, timed.fastest))
  })

  expect at_verdicts.map(seen => seen.0) == [1, 2, 3, 0, 1, 2, 3, 4, 5, 6]
  expect at_verdicts[8].1 is none and at_verdicts[9].1 == 50
  (practice, timed) = scores(session)
  expect (practice.counted, practice.attempted, practice.run, timed.in_time) == (10, 10, 10, 9)
}
