// The choice of pattern, and how the practice is going.
import ./coach
import ./dial { Marks, Sectors }
import ./pattern { Pattern }
import ./player
import ./practice { Attempt, Practice, attempts_kept }
import ./saved

pub view PatternPicker() {
  <div class="segmented" role="group" aria-label="Buzzes per turn">
    <button aria-pressed={player.pattern is none} on.click={player.choose(none)}>"Free"</button>
    for choice in Pattern.all {
      <button aria-pressed={player.pattern == choice} on.click={player.choose(choice)}>
        {choice.label}
      </button>
    }
  </div>
}

pub view Scoreboard(practice: Practice?) {
  // A recent turn that she has chosen. Its reason is shown until there's a new verdict.
  var chosen: Attempt? = none
  live latest = practice?.recent.last()

  task forget_choice {
    restart on @latest

    @chosen = none
  }

  <div class="scoreboard" class.timed={practice?.timekeeping is not none}>
    if practice is some(score) {
      <Remark attempt={@chosen else @latest} pattern={score.pattern}/>
      <RecentTurns score={score} chosen={edit @chosen}/>
      <Tally score={score}/>
    } else {
      <p class="remark">"Buzz wherever you like. Nothing is scored."</p>
    }
  </div>
}

// How a turn is shown. With no beat, one that counts is as good as it can be.
table Outcome | style: Literal | sign: Str {
  good        | "counted"      | "M -6 0 l 4 5 l 8 -10"
  off_beat    | "off-beat"     | "M -8 2 q 4 -10 8 -2 t 8 -2"
  missed      | "missed"       | "M -5 -5 l 10 10 m 0 -10 l -10 10"
}

fn outcome_of(attempt: Attempt) -> Outcome {
  if attempt.verdict != :counted { return :missed }
  if attempt.timing is none | some(:in_time) { :good } else { :off_beat }
}

view Remark(attempt: Attempt?, pattern: Pattern) {
  if attempt is some(shown) {
    outcome = outcome_of(shown)
    <p class="remark" class.counted={outcome == :good} class.off-beat={outcome == :off_beat}>
      {coach.remark(shown, pattern)}
    </p>
  } else {
    <p class="remark">{coach.instruction(pattern)}</p>
  }
}

view RecentTurns(score: Practice, edit chosen: Attempt?) {
  <ol aria-label="Recent turns">
    for attempt in score.recent {
      <li>
        <button
          class="plain"
          aria-pressed={@chosen?.number == attempt.number}
          on.click={@chosen = attempt}
        >
          <Medallion attempt={attempt} pattern={score.pattern}/>
        </button>
      </li>
    }
    for _slot in score.recent.size..attempts_kept { <li aria-hidden="true"></li> }
  </ol>
}

view Medallion(attempt: Attempt, pattern: Pattern) {
  live outcome = outcome_of(attempt)

  <svg class={@outcome.style} viewBox="-30 -30 60 60" role="img">
    <title>"Turn {attempt.number}. {coach.remark(attempt, pattern)}"</title>
    <circle r="29"/>
    <Sectors pattern={pattern} direction={attempt.turn.direction} inner={14.0} outer={28.0}/>
    <g><Marks turn={attempt.turn} pattern={pattern} radius={21.0} size={3.5}/></g>
    <path class="sign" d={@outcome.sign}/>
  </svg>
}

view Tally(score: Practice) {
  <dl>
    <div><dt>"Turns counted"</dt><dd>"{score.counted} of {score.attempted}"</dd></div>
    <div><dt>"In a row"</dt><dd>"{score.run}"</dd></div>
    <div><dt>"Your best run"</dt><dd>"{saved.best_run(score.pattern)}"</dd></div>
    if score.timekeeping is some(timed) {
      <div><dt>"Turns in time"</dt><dd>"{timed.in_time} of {score.attempted}"</dd></div>
      <div><dt>"In time in a row"</dt><dd>"{timed.run.length}"</dd></div>
      <div>
        <dt>"Fastest in time"</dt>
        <dd>
          if saved.fastest_in_time(score.pattern) is some(tempo) { "{tempo}" }
        </dd>
      </div>
    }
  </dl>
}
