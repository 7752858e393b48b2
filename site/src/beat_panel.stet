// The switch and the tempo of "Keep time", and the player's habits.
import ./beat
import ./coach
import ./metronome
import ./timekeeping { Timekeeping }

pub view BeatPanel(timekeeping: Timekeeping?) {
  <section class="panel beat-panel" aria-label="Keeping time">
    <header>
      <label class="keep-time">
        <input
          type="checkbox"
          role="switch"
          checked={metronome.is_on}
          on.change={metronome.switch(checked)}
        />
        "Keep time"
      </label>
      <label class="tempo">
        "Tempo"
        <span class="slider">
          <kbd aria-hidden="true" title="Slower">"Z"</kbd>
          <input
            type="range"
            aria-keyshortcuts="Z X"
            min={beat.slowest_tempo}
            max={beat.fastest_tempo}
            value={metronome.tempo}
            on.input={metronome.set_tempo(value)}
          />
          <kbd aria-hidden="true" title="Faster">"X"</kbd>
        </span>
      </label>
      <p class="rate"><strong>"{metronome.tempo}"</strong>" turns a minute"</p>
    </header>
    if timekeeping is some(timed) { <Habits timed={timed}/> }
  </section>
}

view Habits(timed: Timekeeping) {
  <div class="habits">
    <h2>"Your habits"</h2>
    if timed.habits() is some(lags) {
      <dl>
        for stroke, lag in lags key stroke {
          <div><dt>"Buzz {stroke + 1}"</dt><dd>{coach.habit(lag)}</dd></div>
        }
      </dl>
    } else {
      <p>{coach.habits_to_come(timed.turns_needed_for_habits())}</p>
    }
  </div>
}
