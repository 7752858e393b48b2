import test_tabs { BrowserTab, becomes_true, css, open_tab, wait }
import ./beat { Beat, Tempo }
import ./ears { SilentSpeaker, heard, heard_beat }
import ./gestures { Mouse, grab, tally }
import ./keybox { Note }
import ./speaker { Speaker }
import ./synth { Controls }

with test_tabs, Speaker = SilentSpeaker {}

fn watch_demo() -> BrowserTab {
  tab = open_tab("/")
  tab.set_frame_rate(10)
  tab.click("Show me")
  wait(2500ms)
  tab
}

test "the demonstration plays the pattern and the tune, and earns the player nothing" {
  tab = watch_demo()
  expect Speaker.wake.calls.size > 0
  expect heard().speed > 0 and heard().note == 9
  expect tally(tab) == ["1 of 1", "1", "0"] and tab.count(css(".habits")) == 0
  tab.click("Stop")
  expect heard().speed == 0 and heard().note == 0
  expect tally(tab) == ["0 of 0", "0", "0"] and tab.count(css(".habits")) == 0
}

test "it starts over with a new pattern" {
  tab = watch_demo()
  tab.click("Three")
  wait(2500ms)
  expect tab.is_visible("That counts: a clean coup de trois.")
}

test "touching a key takes over the melody, while the crank goes on" {
  tab = watch_demo()
  tab.key_down("a")
  wait(200ms)
  expect heard().note == 2
  tab.key_up("a")
  wait(200ms)
  expect heard().note == 0 and heard().speed > 0
}

test "taking the crank, or leaving the tab, ends it" {
  tab = watch_demo()
  if each(true, false) { _ = grab(tab) } else { tab.hide() }
  expect heard().speed == 0 and tab.is_visible("Show me")
}

test "with hovering on, it goes on under the mouse, until a click hands her the crank" {
  tab = open_tab("/")
  tab.set_frame_rate(10)
  tab.click("Crank without holding the button")
  tab.click("Show me")
  var mouse = Mouse { tab }
  mouse.glide_to(330)
  expect tab.is_visible("Stop")
  tab.pointer_down()
  tab.pointer_up()
  expect tab.is_visible("Show me") and tab.count(css(".pad.held")) == 1
  mouse.glide_to(30)
  expect heard().speed == 50 and tab.attribute(css(".handle"), "transform") == "rotate(30)"
}

test "however it ends, none of its turns is saved" {
  tab = watch_demo()
  expect tab.is_visible("1 of 1")
  match each("Stop", "Three", "take over", "leave") {
    "take over" => _ = grab(tab)
    "leave" => tab.hide()
    button => tab.click(button)
  }

  expect tab.stored(:local, "best_runs") is none
}

test "with a beat, all of its turns are in time, and none is the player's" {
  set_time_limit(3m)
  (label, tempo) = (each("Two", "Three", "Four"), each(20, 50))
  tab = open_tab("/")
  tab.set_frame_rate(3)
  tab.click(label)
  tab.type("Tempo", "{tempo}")
  tab.click("Keep time")
  wait(700ms)
  beat = heard_beat()
  tab.click("Show me")

  // It begins on the second strong click, which is 200 ms and one turn after the switch.
  wait(8m / tempo - 200ms)
  expect tally(tab) == ["7 of 7", "7", "0", "7 of 7", "7", ""]
  tab.click("Stop")
  expect tally(tab) == ["0 of 0", "0", "0", "0 of 0", "0", ""]
  expect heard_beat() == beat
  expect tab.stored(:local, "best_runs") is none and tab.stored(:local, "fastest_in_time") is none
}

test "in free play with a beat and no tune, it flicks twice a turn, with no keys and no score" {
  tab = open_tab("/")
  tab.set_frame_rate(10)
  tab.click("Free")
  tab.type("Tune", "No tune")
  tab.click("Keep time")
  tab.click("Show me")
  always(() => tab.count(css(".keyboard [aria-pressed=true], dd, .habits")) == 0, () => wait(9s))
  expect Speaker.play.calls.all(call => call.args.controls.note == 0)

  // The dial's earlier turns go from the latest, so each of these selectors leaves out one more.
  marks = [".earlier", ".earlier + .earlier", ".earlier + .earlier + .earlier"].map(turns => {
    tab.count(css("{turns} .mark"))
  })

  expect marks[0] - marks[1] == 2 and marks[1] - marks[2] == 2
}

test "a bar of the tune takes a turn of the beat, or 1.8 seconds with the switch off" {
  (tempo, is_on, bar) = each((20, true, 3s), (50, true, 1200ms), (50, false, 1800ms))
  tab = open_tab("/")
  tab.type("Tune", "moonlight")
  tab.type("Tempo", "{tempo}")
  if is_on { tab.click("Keep time") }
  wait(200ms)
  tab.click("Show me")

  // The first click is now, so the tune waits a turn. Its first bar begins on C, and its second on
  // E.
  wait((if is_on { bar } else { 300ms }) - 50ms)
  expect heard().note == 0
  wait(100ms)
  expect heard().note == 5
  wait(bar - 100ms)
  expect heard().note == 7
  wait(100ms)
  expect heard().note == 9
}

test "it starts over with the switch or the tempo" {
  tab = watch_demo()
  tab.click("Keep time")
  wait(4200ms)
  expect tally(tab) == ["1 of 1", "1", "0", "1 of 1", "1", ""]
  tab.type("Tempo", "40")

  // The beat takes that up two seconds later.
  wait(5000ms)
  expect tally(tab) == ["2 of 2", "2", "0", "2 of 2", "2", ""]
  tab.click("Keep time")
  wait(2500ms)
  expect tally(tab) == ["1 of 1", "1", "0"]
}

// Its sound is never ready for a beat.
data StuckSpeaker {}

StuckSpeaker is Speaker {
  fn wake(self) {}
  fn play(self, _controls: Controls) {}
  fn prepare_beat(self) -> Speaker.prepare_beat { :timed_out }
  fn play_beat(self, _beat: Beat?) {}
}

test "while the beat waits for the sound, so does the demonstration"
    with Speaker = StuckSpeaker {} {
  tab = open_tab("/")
  tab.set_frame_rate(10)
  tab.click("Keep time")
  tab.click("Show me")
  wait(1500ms)
  expect heard_beat() is none and heard().speed == 0 and tab.is_visible("Stop")
  tab.click("Keep time")
  wait(1s)
  expect heard().speed > 0
}

// With no beat, each of these frames takes it on by only a quarter of a second.
test "after a long gap between frames, it makes up the time only to a beat" {
  (is_on, score) = each((true, "3 of 3"), (false, "1 of 1"))
  tab = open_tab("/")
  tab.set_frame_rate(1)
  if is_on { tab.click("Keep time") }
  tab.click("Show me")
  wait(8500ms)
  expect tally(tab)[0] == score
}

test "it slows down with the beat, and every whole turn is in time" {
  tab = open_tab("/")
  tab.set_frame_rate(10)
  tab.type("Tempo", "40")
  tab.click("Three")
  tab.click("Keep time")
  wait(200ms)
  tab.click("Show me")
  wait(each(0ms, 3100ms, 4100ms))
  tab.type("Tempo", "20")
  wait(10s)
  turns = tab.count(css("li .counted"))
  expect turns >= 2
  for more in [0, 1, 2] {
    played = turns + more
    score = "{played} of {played}"
    expect tally(tab) == [score, "{played}", "0", score, "{played}", ""]
    wait(3s)
  }
}

fn show_me_in_time() -> BrowserTab {
  tab = open_tab("/")
  tab.set_frame_rate(10)
  tab.click("Keep time")
  tab.click("Show me")
  wait(4s)
  tab
}

// Through all of `steps`, this is the only note that's shown or sounded, and the wheel never stops.
fn expect_unbroken(tab: BrowserTab, note: Note, steps: fn()) {
  from = Speaker.play.calls.size - 1
  always(() => tab.texts(css("#instrument .note")) == [keybox.note_name(note)], steps)
  for call in Speaker.play.calls[from..] {
    expect call.args.controls.note == note
    expect call.args.controls.speed > 0
  }
}

test "the melody stays hers through changes of tempo, until Show me is started again" {
  tab = show_me_in_time()
  tab.key_down("k")
  wait(200ms)
  expect_unbroken(tab, 14, () => {
    for _ in 0..3 {
      tab.press("x")
      wait(200ms)
    }

    tab.type("Tempo", "40")
    wait(3s)
  })

  tab.key_up("k")
  expect_unbroken(tab, 0, () => {
    tab.press("z")
    wait(6s)
  })

  tab.click("Stop")
  tab.click("Show me")
  expect becomes_true(3s, () => heard().note == 9)
}

test "a tap that's over before the next frame takes the melody too" {
  tab = show_me_in_time()
  tab.press("k")
  expect_unbroken(tab, 0, () => wait(3s))
}

type Choice = key(is_faster: Bool) | slider(Tempo)
type Choices = List<(Choice, u8)> where it.size <= 4

// A tap here is over before the next frame. Each choice is followed by a pause, in 10s of ms.
test "no changes of tempo break into the melody once she has touched a key" (
  is_held: Bool,
  choices: Choices,
) {
  set_time_limit(3m)
  tab = show_me_in_time()
  if is_held { tab.key_down("k") } else { tab.press("k") }
  expect_unbroken(tab, if is_held { 14 } else { 0 }, () => {
    for (choice, pause) in choices {
      match choice {
        :key(is_faster) => tab.press(if is_faster { "x" } else { "z" })
        :slider(tempo) => tab.type("Tempo", "{tempo}")
      }

      wait(10ms * Int(pause))
    }

    wait(3s)
  })
}

test "any other fresh start gives the melody back to it, unless she's holding a key" {
  tab = show_me_in_time()
  tab.key_down("k")
  wait(200ms)
  is_held = each(true, false)
  if not is_held { tab.key_up("k") }
  from = Speaker.play.calls.size
  match each("Three", "Keep time", "another tune", "Show me") {
    "another tune" => tab.type("Tune", "Scarborough Fair")
    "Show me" => for label in ["Stop", "Show me"] { tab.click(label) }
    label => tab.click(label)
  }

  wait(4s)
  notes = Set.of(Speaker.play.calls[from..].map(call => call.args.controls.note))
  expect if is_held { notes == Set.of([14]) } else { notes.has(9) }
}
