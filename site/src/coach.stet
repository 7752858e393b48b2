// Puts a verdict into words that say what to change.
import ./pattern { Pattern }
import ./practice { Attempt }

pub table instruction(pattern: Pattern) -> Str {
  :two   => "Flick at the top and at the bottom."
  :three => "Flick at twelve, four and eight o’clock."
  :four  => "Flick at each quarter of the turn."
}

pub fn remark(attempt: Attempt, pattern: Pattern) -> Text {
  count = attempt.turn.buzzes.size
  buzzes = count.with_noun("buzz", "buzzes")
  match attempt.verdict {
    :counted => "That counts: a clean {pattern.french_name}."
    :too_few if count == 0 => "No new buzz. Ease off, and then flick harder."
    :too_few => "Only {buzzes} of {pattern.strokes}. Slow down between flicks."
    :too_many => "{buzzes}, not {pattern.strokes}. Try a lower sensitivity."
    :early(stroke) => "Buzz {stroke + 1} came early."
    :late(stroke) => "Buzz {stroke + 1} came late."
    :not_whole => "That was only part of a turn."
  }
}
