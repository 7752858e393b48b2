// Runs the synthesizer on the browser's audio thread.
import browser
import sound
import ./synth { Controls, Synth }

pub port Speaker {
  // A browser allows sound only after a click, a tap or a key, so each of those calls this.
  wake()
  play(controls: Controls)
}

pub data BrowserSpeaker {}

pub BrowserSpeaker is Speaker {
  fn wake(self) { resume() }
  fn play(self, latest: Controls) { set_controls(latest) }
}

pub type Status = waiting | playing | unavailable

pub var status = Status.waiting

var context: AudioContext? = none
var controls = Controls {}

fn set_controls(latest: Controls) { @controls = latest }

action resume() {
  overlap if running

  if not window.supports("AudioContext") {
    @status = :unavailable
    return
  }

  if @context is none { @context = AudioContext(latency_hint: :interactive) }
  if @context is some(context) and context.state != :running {
    await context.resume() catch _ { @status = :unavailable }
  }
}

task run_synth {
  run while @context is not none

  audio = @context else return
  rate = audio.sample_rate
  var (node, voice) = await sound.keep(audio, () => Synth(rate), Synth.fill) else {
    @status = :unavailable
    return
  }

  node.connect(audio.destination)
  note_state(audio)
  audio.on_statechange(_ => note_state(audio))
  loop {
    sent = @controls
    await voice.run((edit it) => it.set(sent))
    await until @controls != sent
  }
}

fn note_state(audio: AudioContext) {
  @status = if audio.state == :running { :playing } else { :waiting }
}
