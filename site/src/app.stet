import icons { Icon }
import ./bridge_panel { BridgePanel }
import ./instrument { Instrument }
import ./keyboard { Keyboard }
import ./melody
import ./pad { Pad }
import ./player
import ./saved
import ./scoreboard { PatternPicker, Scoreboard }
import ./speaker { BrowserSpeaker, Speaker }
import ./synth { Controls }
import ./tune_guide { TuneGuide }

with Speaker = BrowserSpeaker {}

live controls = Controls {
  speed: player.session.crank.speed,
  is_buzzing: player.session.crank.is_buzzing,
  note: melody.note,
  keynote: melody.keynote,
  volume: saved.settings.volume,
}

task play_sound {
  restart on @controls

  Speaker.play(@controls)
}

// A key or a button that's let go in another window is never reported.
task let_go_on_leaving {
  loop {
    await Window.wait_for(["blur"])
    player.let_go()
    melody.release_all()
  }
}

view Page() {
  <main
    class="dark"
    on.pointerdown={Speaker.wake()}
    on.pointerup={Speaker.wake()}
    on.keydown={
      Speaker.wake()
      keyboard.key_down(event)
    }
    on.keyup={keyboard.key_up(event)}
  >
    <Header/>
    <section class="melody-side" aria-label="The melody">
      <Instrument crank={player.session.crank} held={melody.held}/>
      <Keyboard held={melody.held} next={melody.steps.get(melody.place)?.note}/>
      <TuneGuide place={melody.place}/>
    </section>
    <section class="panel crank-side" aria-label="The crank">
      <header>
        <h2>"Buzzes per turn"</h2>
        <PatternPicker/>
      </header>
      <Pad session={player.session}/>
      <Scoreboard practice={player.session.practice}/>
    </section>
    <BridgePanel log={player.session.log} speed={player.session.crank.speed}/>
  </main>
}

view Header() {
  <header>
    <h1>"The Buzzing Hurdy-Gurdy"</h1>
    <p class="tagline">"A wheel bows the strings. Jerk the crank, and the loose bridge barks."</p>
    <label class="volume">
      <Icon name={if saved.settings.volume == 0 { icons.volume_x } else { icons.volume_2 }}/>
      <input
        type="range"
        aria-label="Volume"
        min="0"
        max="100"
        value={saved.settings.volume}
        on.input={saved.set_volume(value)}
      />
    </label>
  </header>
}
