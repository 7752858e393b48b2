// Stands in for the speaker in page tests, so that they can check what would have been heard.
import test_tabs { BrowserTab, wait }
import ./beat { Beat }
import ./speaker { Speaker }
import ./synth { Controls }

pub data SilentSpeaker {}

pub SilentSpeaker is Speaker {
  fn wake(self) {}
  fn play(self, _controls: Controls) {}
  fn prepare_beat(self) -> Speaker.prepare_beat { :ready(200.0) }
  fn play_beat(self, _beat: Beat?) {}
}

pub fn heard() -> Controls {
  Speaker.play.calls.last()?.args.controls else panic("nothing has been played")
}

pub fn heard_beat() -> Beat? { try Speaker.play_beat.calls.last()?.args.beat }

// When some of the beat's clicks are due, in milliseconds from its first.
pub fn heard_clicks(from: Int, count: Int, step: Int = 1) -> List<Int> {
  beat = heard_beat() else panic("there's no beat")
  List.filled_by(count, i => beat.time_of(from + i * step) - beat.start)
}

// Starts a beat of Four, and waits for its first click.
pub fn at_first_click(tab: BrowserTab) {
  tab.click("Four")
  tab.click("Keep time")
  wait(200ms)
}

// A stand-in can't be called while its page unloads, so this first has the page fall silent.
pub fn come_again(tab: BrowserTab) {
  tab.hide()
  tab.reload()
  tab.show()
}
