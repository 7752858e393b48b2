// Stands in for the speaker in page tests, so that they can check what would have been heard.
import ./speaker { Speaker }
import ./synth { Controls }

pub data SilentSpeaker {}

pub SilentSpeaker is Speaker {
  fn wake(self) {}
  fn play(self, _controls: Controls) {}
}

pub fn heard() -> Controls {
  Speaker.play.calls.last()?.args.controls else panic("nothing has been played")
}
