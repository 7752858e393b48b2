import icons { Icon }
import ./beat_panel { BeatPanel }
import ./bridge_panel { BridgePanel }
import ./instrument { Instrument }
import ./keyboard { Keyboard }
import ./keybox
import ./melody
import ./metronome
import ./pad { HoverSwitch, Pad }
import ./player
import ./primer { Primer }
import ./saved
import ./scoreboard { PatternPicker, Scoreboard }
import ./speaker { BrowserSpeaker, Speaker }
import ./stage
import ./synth { Controls }
import ./tune_guide { TuneGuide }

with Speaker = BrowserSpeaker {}

live controls = Controls {
  speed: stage.session.crank.speed,
  is_buzzing: stage.session.crank.is_buzzing,
  note: keybox.sounding(stage.fingering.held),
  keynote: melody.keynote,
  volume: saved.settings.volume,
}

task play_sound {
  restart on @controls

  Speaker.play(@controls)
}

// A key or a button that's let go in another window is never reported, and a hidden tab gets no
// frames. Either would leave a note droning.
fn leave() {
  stage.stop_demo()
  player.let_go()
  melody.release_all()

  // This comes after letting go, so that a turn which has reached the line is still timed.
  metronome.leave()
}

task follow_visibility {
  loop {
    await Window.wait_for(["visibilitychange"])
    leave()
    if Window.is_visible() { metronome.come_back() }
  }
}

task leave_on_blur {
  loop {
    await Window.wait_for(["blur"])
    leave()
  }
}

task come_back_on_focus {
  loop {
    await Window.wait_for(["focus"])
    if Window.is_visible() { metronome.come_back() }
  }
}

view Page() {
  <main
    class="dark"
    on.pointerdown={Speaker.wake()}
    on.pointerup={Speaker.wake()}
    on.keydown={
      Speaker.wake()
      keyboard.key_down(event)
    }
    on.keyup={keyboard.key_up(event)}
  >
    <Header/>
    <section class="melody-side" aria-label="The melody">
      <Instrument crank={stage.session.crank} held={stage.fingering.held}/>
      <Keyboard held={stage.fingering.held} next={melody.steps.get(stage.fingering.place)?.note}/>
      <TuneGuide place={stage.fingering.place}/>
    </section>
    <section class="panel crank-side" aria-label="The crank">
      <header>
        <h2>"Buzzes per turn"</h2>
        <PatternPicker/>
        <DemoButton/>
      </header>
      <Pad session={stage.session}/>
      <Scoreboard practice={stage.session.practice}/>
      <HoverSwitch/>
    </section>
    <BeatPanel timekeeping={stage.session.practice?.timekeeping}/>
    <BridgePanel log={stage.session.log} speed={stage.session.crank.speed}/>
    <Primer/>
  </main>
}

view Header() {
  <header>
    <h1>"The Buzzing Hurdy-Gurdy"</h1>
    <p class="tagline">"A wheel bows the strings. Jerk the crank, and the loose bridge barks."</p>
    <label class="volume">
      <Icon name={if saved.settings.volume == 0 { icons.volume_x } else { icons.volume_2 }}/>
      <input
        type="range"
        aria-label="Volume"
        min="0"
        max="100"
        value={saved.settings.volume}
        on.input={saved.set_volume(value)}
      />
    </label>
  </header>
}

view DemoButton() {
  <button
    class="primary demo"
    on.click={if stage.is_demonstrating { stage.stop_demo() } else { stage.start_demo() }}
  >
    <Icon name={if stage.is_demonstrating { icons.square } else { icons.play }}/>
    if stage.is_demonstrating { "Stop" } else { "Show me" }
  </button>
}
