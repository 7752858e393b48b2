// What's seen and heard: the demonstration while there is one, and otherwise the player.
import ./demo { Demo, fingering_at }
import ./melody
import ./metronome
import ./player
import ./saved
import ./tunes { Fingering }

// After a longer gap between frames, a demonstration with no beat carries on from where it was.
const longest_frame = 250.0

// One that has a beat makes up a gap of this long, and after a longer one it joins in afresh.
const longest_catch_up = 10_000.0

var demonstration: Demo? = none

// Once she touches a key, the demonstration only cranks, and leaves the melody to her.
var has_joined_in = false

pub live is_demonstrating = @demonstration is not none
pub live session = @demonstration?.session else player.session

pub live fingering = demonstrated_fingering() else melody.fingering

pub fn start_demo() {
  player.let_go()
  @has_joined_in = not melody.held.is_empty()
  restart_crank()
}

// This alone decides the demonstration's pacing. It leaves the melody with whoever has it.
fn restart_crank() {
  @demonstration = match player.beat {
    some(beat) => Demo.joining(player.pattern, beat, metronome.now, saved.limits)
    // "Keep time" is on, but its beat is still waiting for the sound.
    none if metronome.is_on => Demo.waiting(player.pattern)
    none => Demo(player.pattern)
  }
}

pub fn stop_demo() { @demonstration = none }

fn demonstrated_fingering() -> Fingering? {
  if @has_joined_in { return none }
  (time, turn_time) = (try @demonstration?.time, try @demonstration?.turn_time)
  fingering_at(time, melody.steps, try melody.tune?.beats, turn_time: turn_time)
}

task run_demo {
  run while @is_demonstrating

  var last_frame = await Window.next_frame()
  loop {
    now = await Window.next_frame()
    follow_frame(now, now - last_frame)
    last_frame = now
  }
}

fn follow_frame(now: F64, gap: F64) {
  limits = saved.limits
  edit running = @demonstration else return
  match running.pacing {
    :own => running.advance(min(gap, longest_frame), limits)
    :waiting => {}
    :beat if gap > longest_catch_up => restart_crank()
    :beat => running.catch_up(now, limits)
  }
}

task notice_keys {
  run while not melody.held.is_empty()

  @has_joined_in = true
}

task follow_choices {
  restart on player.pattern, metronome.is_on, melody.tune

  if @is_demonstrating { start_demo() }
}

task follow_beat {
  restart on player.beat

  if @is_demonstrating { restart_crank() }
}
