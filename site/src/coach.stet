// Puts a verdict into words that say what to change.
import ./beat { Timing }
import ./pattern { Pattern }
import ./practice { Attempt }

pub table instruction(pattern: Pattern) -> Str {
  :two   => "Flick at the top and at the bottom."
  :three => "Flick at twelve, four and eight o’clock."
  :four  => "Flick at each quarter of the turn."
}

pub fn remark(attempt: Attempt, pattern: Pattern) -> Text {
  count = attempt.turn.buzzes.size
  buzzes = count.with_noun("buzz", "buzzes")
  match attempt.verdict {
    :counted => remark_on_timing(attempt.timing, pattern)
    :too_few if count == 0 => "No new buzz. Ease off, and then flick harder."
    :too_few => "Only {buzzes} of {pattern.strokes}. Slow down between flicks."
    :too_many => "{buzzes}, not {pattern.strokes}. Try a lower sensitivity."
    :early(stroke) => "Buzz {stroke + 1} came early."
    :late(stroke) => "Buzz {stroke + 1} came late."
    :not_whole => "That was only part of a turn."
  }
}

fn remark_on_timing(timing: Timing?, pattern: Pattern) -> Text {
  match timing {
    none => "That counts: a clean {pattern.french_name}."
    some(:in_time) => "In time: a clean {pattern.french_name}."
    some(:off_beat(stroke, lag)) => {
      side = if lag < 0 { "ahead of" } else { "behind" }
      "Right places, but buzz {stroke + 1} was {lag.abs()} ms {side} the beat."
    }
    some(:no_beat) => "Right places, but the beat wasn’t playing."
  }
}

pub fn habit(lag: Int) -> Text {
  if lag == 0 { return "0 ms" }
  side = if lag < 0 { "ahead" } else { "behind" }
  "{lag.abs()} ms {side}"
}

pub fn habits_to_come(turns: Int) -> Text {
  needed = turns.with_noun("more turn that counts", "more turns that count")
  "Play {needed}, to see where each buzz tends to fall."
}
