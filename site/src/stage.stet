// What's seen and heard: the demonstration while there is one, and otherwise the player.
import ./demo { Demo, fingering_at }
import ./melody
import ./metronome
import ./player
import ./saved
import ./tunes { Fingering }

// After a longer gap between frames, a demonstration with no beat carries on from where it was.
const longest_frame = 250.0

// One that has a beat makes up a gap of this long, and after a longer one it joins in afresh.
const longest_catch_up = 10_000.0

var demonstration: Demo? = none

// Once she touches a key, the demonstration only cranks, and leaves the melody to her.
var has_joined_in = false

pub live is_demonstrating = @demonstration is not none
pub live session = @demonstration?.session else player.session

pub live fingering = demonstrated_fingering() else melody.fingering

pub fn start_demo() {
  player.let_go()
  @has_joined_in = not melody.held.is_empty()
  restart_crank()
}

// This leaves the melody with whoever has it.
fn restart_crank() {
  @demonstration = match player.beat {
    some(beat) => Demo.joining(player.pattern, beat, metronome.now, saved.limits)
    none => Demo(player.pattern)
  }
}

pub fn stop_demo() { @demonstration = none }

fn demonstrated_fingering() -> Fingering? {
  if @has_joined_in { return none }
  (time, turn_time) = (try @demonstration?.time, try @demonstration?.turn_time)
  fingering_at(time, melody.steps, try melody.tune?.beats, turn_time: turn_time)
}

task run_demo {
  run while @is_demonstrating

  var last_frame = await Window.next_frame()
  loop {
    now = await Window.next_frame()
    limits = saved.limits
    if metronome.is_on and now - last_frame > longest_catch_up {
      restart_crank()
    } else if edit @demonstration is some(running) {
      // If the beat is still waiting for the sound, so does the demonstration.
      if running.session.tempo is not none {
        running.catch_up(now, limits)
      } else if not metronome.is_on {
        running.advance(min(now - last_frame, longest_frame), limits)
      }
    }

    last_frame = now
  }
}

task notice_keys {
  run while not melody.held.is_empty()

  @has_joined_in = true
}

task follow_choices {
  restart on player.pattern, metronome.is_on, melody.tune

  if @is_demonstrating { start_demo() }
}

task follow_beat {
  restart on player.beat

  if @is_demonstrating { restart_crank() }
}
