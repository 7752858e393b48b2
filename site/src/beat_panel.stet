// The switch and the tempo of "Keep time".
import ./beat
import ./metronome

pub view BeatPanel() {
  <section class="panel beat-panel" aria-label="Keeping time">
    <header>
      <label class="keep-time">
        <input
          type="checkbox"
          role="switch"
          checked={metronome.is_on}
          on.change={metronome.switch(checked)}
        />
        "Keep time"
      </label>
      <label class="tempo">
        "Tempo"
        <input
          type="range"
          min={beat.slowest_tempo}
          max={beat.fastest_tempo}
          value={metronome.tempo}
          on.input={metronome.set_tempo(value)}
        />
      </label>
      <p class="rate"><strong>"{metronome.tempo}"</strong>" turns a minute"</p>
    </header>
  </section>
}
