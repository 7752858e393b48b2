// What's seen and heard: the demonstration while there is one, and otherwise the player.
import ./demo { Demo, Fingering, fingering_at }
import ./melody
import ./player
import ./saved

// After a longer gap between frames, the demonstration carries on from where it was.
const longest_frame = 250.0

var demonstration: Demo? = none

// Once she touches a key, the demonstration only cranks, and leaves the melody to her.
var has_joined_in = false

pub live is_demonstrating = @demonstration is not none
pub live session = @demonstration?.session else player.session

pub live fingering = demonstrated_fingering()
  else Fingering { place: melody.place, held: melody.held }

pub fn start_demo() {
  player.let_go()
  @has_joined_in = false
  @demonstration = Demo(player.pattern)
}

pub fn stop_demo() { @demonstration = none }

fn demonstrated_fingering() -> Fingering? {
  if @has_joined_in { return none }
  fingering_at(try @demonstration?.time, melody.steps, try melody.tune?.beats)
}

task run_demo {
  run while @is_demonstrating

  var last_frame = await Window.next_frame()
  loop {
    now = await Window.next_frame()
    if not melody.held.is_empty() { @has_joined_in = true }
    limits = saved.limits
    if edit @demonstration is some(running) {
      running.advance(min(now - last_frame, longest_frame), limits)
    }

    last_frame = now
  }
}

task follow_choices {
  restart on player.pattern, melody.tune

  if @is_demonstrating { start_demo() }
}
