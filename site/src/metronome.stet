// The state of "Keep time": its switch and tempo, and when the beat starts and stops.
import browser
import ./beat { Tempo }
import ./player
import ./saved
import ./speaker { Speaker }

// This is read only as the page opens, so that another tab can't change a practice's pace.
pub var tempo: Tempo = saved.settings.tempo
pub live is_on = player.tempo is not none

var is_away = false

// How many milliseconds ahead a click had to be cued to be heard, as the beat started.
var lead = 0.0

// The first click that a change moves is at least this far off: its notice, and the quickest click.
const nearest_moved_click = F64(beat.notice + 60_000 / (beat.fastest_tempo * 4))

// The page's time in milliseconds. It's kept up to date while there's a beat.
pub var now = 0.0

// How many degrees past the top the guide is, in the direction of the turn.
pub live guide = guide_at(@now)

fn guide_at(time: F64) -> F64? { 360.0 * (try player.beat).turns_by(time).floor_mod(1.0) }

pub fn switch(on: Bool) {
  player.start_new_score(player.pattern, if on { @tempo } else { none })
}

pub fn set_tempo(choice: Tempo) {
  @tempo = choice
  saved.set_tempo(choice)

  // A very late output already has that click on its way, so the change waits that much longer.
  held_up = max(@lead - nearest_moved_click, 0.0)
  player.change_tempo(choice, rounded_up(window.performance.now() + held_up))
}

// As with the melody, `code` names a place on the keyboard.
pub table step_for_code(code: Str) -> Int? {
  "KeyZ" => -1
  "KeyX" => 1
  else   => none
}

pub fn step_tempo(step: Int) {
  if Tempo.of(@tempo + step) is some(choice) { set_tempo(choice) }
}

fn rounded_up(time: F64) -> Int { time.ceil().to_int() else panic("the clock has no time") }

pub fn leave() {
  @is_away = true
  player.set_beat_start(none)
}

pub fn come_back() { @is_away = false }

// The first click is put far enough ahead to be heard.
task start_beat {
  run while @is_on and not @is_away

  loop {
    await until player.beat is none
    :ready(needed) = await Speaker.prepare_beat() else return
    @lead = needed
    @now = window.performance.now()
    player.set_beat_start(rounded_up(@now + @lead))
  }
}

task play_beat {
  restart on player.beat

  Speaker.play_beat(player.beat)
}

task follow_frames {
  run while player.beat is not none

  loop { @now = await Window.next_frame() }
}
