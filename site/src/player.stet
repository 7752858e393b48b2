// The state of the crank, and of whoever is turning it.
import browser
import ./beat { Tempo }
import ./geometry { Point }
import ./pattern { Pattern }
import ./saved
import ./session { Session }

pub var session = Session(Pattern.two)
pub live pattern = @session.practice?.pattern
pub live tempo = @session.tempo
pub live beat = @session.beat
live longest_run = @session.practice?.longest_run else 0
live fastest_in_time = @session.practice?.timekeeping?.fastest

// Only one pointer holds the crank at a time, so a second finger can't snatch it.
var holding_pointer: Int? = none

pub fn choose(choice: Pattern?) {
  if choice != @pattern { start_new_score(choice, @tempo) }
}

// The new score's beat is silent until it's given a start.
pub fn start_new_score(new_pattern: Pattern?, new_tempo: Tempo?) {
  let_go()

  // Letting go may have scored a turn, which keep_records would come too late to see.
  save_records()
  @session = Session(new_pattern, tempo: new_tempo)
}

pub fn set_beat_start(start: Int?) { @session.set_beat_start(start) }

pub fn change_tempo(choice: Tempo, now: Int) { @session.change_tempo(choice, now) }

pub fn take_hold(pointer: Int, point: Point, time: F64) {
  if @holding_pointer is not none { return }
  @holding_pointer = pointer
  @session.take_hold(point, time, delay: delay_of(time))
}

pub fn move_to(pointer: Int, point: Point, time: F64) {
  if @holding_pointer == pointer {
    @session.move_to(point, time, saved.limits, delay: delay_of(time))
  }
}

// How late a report with this stamp is, if it arrives now. One that's stamped ahead is just prompt.
fn delay_of(time: F64) -> F64 { max(window.performance.now() - time, 0.0) }

pub fn lift(pointer: Int) {
  if @holding_pointer == pointer { let_go() }
}

pub fn let_go() {
  @holding_pointer = none
  @session.let_go()
}

// Saves the best run and the fastest tempo, if this practice has beaten either.
fn save_records() {
  practice = @session.practice else return
  saved.record_run(practice)
  if practice.timekeeping is some(timed) { saved.record_tempo(timed) }
}

task keep_records {
  restart on @longest_run, @fastest_in_time

  save_records()
}

task watch_hand {
  run while @holding_pointer is not none

  loop {
    now = await Window.next_frame()
    @session.wait_until(now, saved.limits)
  }
}
