// The choice of pattern, and how the practice is going.
import ./coach
import ./dial { Marks, Sectors }
import ./pattern { Pattern }
import ./player
import ./practice { Attempt, Practice, attempts_kept }
import ./saved

pub view PatternPicker() {
  <div class="segmented" role="group" aria-label="Buzzes per turn">
    <button aria-pressed={player.pattern is none} on.click={player.choose(none)}>"Free"</button>
    for choice in Pattern.all {
      <button aria-pressed={player.pattern == choice} on.click={player.choose(choice)}>
        {choice.label}
      </button>
    }
  </div>
}

pub view Scoreboard(practice: Practice?) {
  <div class="scoreboard">
    if practice is some(score) {
      <Remark score={score}/>
      <RecentTurns score={score}/>
      <Tally score={score}/>
    } else {
      <p class="remark">"Buzz wherever you like. Nothing is scored."</p>
    }
  </div>
}

view Remark(score: Practice) {
  if score.recent.last() is some(latest) {
    <p class="remark" class.counted={latest.verdict == :counted}>
      {coach.remark(latest, score.pattern)}
    </p>
  } else {
    <p class="remark">{coach.instruction(score.pattern)}</p>
  }
}

view RecentTurns(score: Practice) {
  <ol aria-label="Recent turns">
    for attempt in score.recent {
      <li><Medallion attempt={attempt} pattern={score.pattern}/></li>
    }
    for _slot in score.recent.size..attempts_kept { <li aria-hidden="true"></li> }
  </ol>
}

view Medallion(attempt: Attempt, pattern: Pattern) {
  live is_counted = attempt.verdict == :counted

  <svg class={if @is_counted { "counted" } else { "missed" }} viewBox="-30 -30 60 60" role="img">
    <title>"Turn {attempt.number}. {coach.remark(attempt, pattern)}"</title>
    <circle r="29"/>
    <Sectors pattern={pattern} direction={attempt.turn.direction} inner={14.0} outer={28.0}/>
    <g><Marks turn={attempt.turn} pattern={pattern} radius={21.0} size={3.5}/></g>
    <path
      d={if @is_counted { "M -6 0 l 4 5 l 8 -10" } else { "M -5 -5 l 10 10 m 0 -10 l -10 10" }}
    />
  </svg>
}

view Tally(score: Practice) {
  <dl>
    <div><dt>"Turns counted"</dt><dd>"{score.counted} of {score.attempted}"</dd></div>
    <div><dt>"In a row"</dt><dd>"{score.streak}"</dd></div>
    <div><dt>"Your best run"</dt><dd>"{saved.best_run(score.pattern)}"</dd></div>
  </dl>
}
