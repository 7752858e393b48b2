// Runs the synthesizer on the browser's audio thread.
import browser
import sound
import ./beat { Beat }
import ./synth { Controls, Synth }

// The time that's left for cueing a beat's first click, in milliseconds.
const first_click_margin = 150.0

const clicks_ahead = 12

// A cue that's due in less than this many seconds may be sounding already.
const too_late_to_move = 0.05

pub port Speaker {
  // A browser allows sound only after a click, a tap or a key, so each of those calls this.
  wake()
  play(controls: Controls)

  // Waits a moment for the sound to start, and says in how many milliseconds a click can be heard.
  prepare_beat() within forever -> ready(lead: F64)

  // Each click is heard at its time on the page's clock, until this is called again. A beat with
  // the same start is the same one with a change of tempo, and carries on from click to click.
  play_beat(beat: Beat?)
}

pub data BrowserSpeaker {}

pub BrowserSpeaker is Speaker {
  fn wake(self) { resume() }
  fn play(self, latest: Controls) { set_controls(latest) }
  fn prepare_beat(self) -> Speaker.prepare_beat { :ready(await time_to_first_click()) }
  fn play_beat(self, latest: Beat?) { set_beat(latest) }
}

pub type Status = waiting | playing | unavailable

pub var status = Status.waiting

var context: AudioContext? = none
var controls = Controls {}
var beat: Beat? = none

// This is the synthesizer's input, which cues its clicks.
var cues: ConstantSourceNode? = none

fn set_controls(latest: Controls) { @controls = latest }
fn set_beat(latest: Beat?) { @beat = latest }

action resume() {
  overlap if running

  if not window.supports("AudioContext") {
    @status = :unavailable
    return
  }

  if @context is none { @context = AudioContext(latency_hint: :interactive) }
  if @context is some(context) and context.state != :running {
    await context.resume() catch _ { @status = :unavailable }
  }
}

task run_synth {
  run while @context is not none

  audio = @context else return
  rate = audio.sample_rate
  var (node, voice) = await sound.keep(audio, () => Synth(rate), Synth.fill) else {
    @status = :unavailable
    return
  }

  node.connect(audio.destination)
  source = ConstantSourceNode(audio, offset: 0)
  source.connect(node)
  source.start()
  @cues = source
  note_state(audio)
  audio.on_statechange(_ => note_state(audio))
  loop {
    sent = @controls
    await voice.run((edit it) => it.set(sent))
    await until @controls != sent
  }
}

fn note_state(audio: AudioContext) {
  @status = if audio.state == :running { :playing } else { :waiting }
}

// The page's time, in milliseconds, at which the sound's own time 0 was heard. That takes in the
// output's latency, and it shifts as the two clocks drift apart.
fn heard_origin(audio: AudioContext) -> F64? {
  stamp = audio.get_output_timestamp()
  seconds = try stamp.context_time
  if audio.state != :running or seconds == 0.0 { return none }
  (try stamp.performance_time) - 1000.0 * seconds
}

// If the sound hasn't started in two seconds, the beat begins without it.
fn time_to_first_click() -> F64 {
  for _ in 0..100 {
    if @status == :unavailable { break }
    if @status == :playing and @context is some(audio) and heard_origin(audio) is some(origin) {
      latency = origin + 1000.0 * audio.current_time - window.performance.now()
      return max(latency, 0.0) + first_click_margin
    }

    await sleep(20ms)
  }

  first_click_margin
}

// Clicks are cued seconds ahead, so a busy page can't hold one up. All but the very next are cued
// afresh at each look at the clocks, so they can't drift from the page's time.
task cue_clicks {
  restart on @beat?.start, @cues is none

  (audio, source) = (@context else return, @cues else return)
  _ = source.offset.cancel_scheduled_values(0)
  _ = source.offset.set_value_at_time(0, audio.current_time)
  var playing = @beat else return
  var origins = List<F64>(), next = 0
  loop {
    if heard_origin(audio) is some(latest) {
      if not origins.is_empty() {
        while cue_time(playing, next, origins) < audio.current_time + too_late_to_move { next += 1 }
        _ = source.offset.cancel_scheduled_values(cue_time(playing, next, origins))
      }

      // A change of tempo comes in only now, since the old cues had to be found at their old times.
      playing = @beat else return
      origins.push(latest)
      if origins.size > 5 { _ = origins.remove(0) }
      for click in next..next + clicks_ahead {
        time = cue_time(playing, click, origins)
        if time < audio.current_time { continue }
        height = if playing.is_strong(click) { synth.strong_cue } else { synth.weak_cue }
        _ = source.offset.set_value_at_time(height, time).set_value_at_time(0, time + 0.002)
      }
    }

    seen = @beat
    await race(() => await sleep(50ms), () => await until @beat != seen)
  }
}

// When to sound a click, in the sound's own seconds. The middle reading is taken, since one can be
// a few milliseconds out.
fn cue_time(playing: Beat, click: Int, origins: [F64]) -> F64 {
  (F64(playing.time_of(click)) - origins.sorted()[origins.size / 2]) / 1000.0
}
