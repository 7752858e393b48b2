// The patterns to practice, and how a turn is judged against one.
import ./turns { Turn, line_to_top }

// The strokes are evenly spaced from the top. Each one's sector runs `reach` degrees either way.
pub table Pattern | strokes: Int | reach: Int | label: Str | french_name: Str {
  two             | 2            | 40         | "Two"      | "coup de deux"
  three           | 3            | 35         | "Three"    | "coup de trois"
  four            | 4            | 30         | "Four"     | "coup de quatre"
}

// The position in a turn of the middle of a stroke's sector. The first stroke is 0.
pub fn Pattern.target(self, stroke: Int) -> Int { line_to_top + stroke * (360 / @strokes) }

pub fn Pattern.has_sector_at(self, position: Int) -> Bool {
  claim result == any stroke in 0..@strokes { is_in_sector(self, stroke, position) }

  for stroke in 0..@strokes {
    if (position - @target(stroke)).abs() <= @reach { return true }
  }

  false
}

pub type Verdict = counted | not_whole | too_few | too_many | early(stroke: Int) | late(stroke: Int)

pub fn Pattern.judge(self, turn: Turn) -> Verdict {
  spec buzzes = turn.buzzes
  claim (result == :counted) == @is_played_in(turn)

  // No turn counts by leaving a sector silent, or by crowding two buzzes into one.
  claim if result == :counted {
    every stroke in 0..@strokes {
      every i in 0..buzzes.size { is_in_sector(self, stroke, buzzes[i].from) == (i == stroke) }
    }
  }

  // The reason that's given for a miss is true.
  claim match result {
    :counted => true
    :not_whole => not turn.is_whole
    :too_few => buzzes.size < @strokes
    :too_many => buzzes.size > @strokes
    :early(stroke) => buzzes.get(stroke) is some(buzz)
      and every at in 0..360 { not is_in_sector(self, stroke, at) or buzz.from < at }
    :late(stroke) => buzzes.get(stroke) is some(buzz)
      and every at in 0..360 { not is_in_sector(self, stroke, at) or buzz.from > at }
  }

  if not turn.is_whole { return :not_whole }
  if turn.buzzes.size < @strokes { return :too_few }
  if turn.buzzes.size > @strokes { return :too_many }
  for stroke, buzz in turn.buzzes {
    if buzz.from < @target(stroke) - @reach { return :early(stroke) }
    if buzz.from > @target(stroke) + @reach { return :late(stroke) }
  }

  :counted
}

pub spec fn Pattern.is_played_in(self, turn: Turn) -> Bool {
  turn.is_whole
    and turn.buzzes.size == @strokes
    and every i in 0..turn.buzzes.size { is_in_sector(self, i, turn.buzzes[i].from) }
}

// The sectors are written out here, so that the claims don't share the code's arithmetic.
spec fn is_in_sector(pattern: Pattern, stroke: Int, position: Int) -> Bool {
  match (pattern, stroke) {
    (:two, 0) => 5 <= position <= 85
    (:two, 1) => 185 <= position <= 265
    (:three, 0) => 10 <= position <= 80
    (:three, 1) => 130 <= position <= 200
    (:three, 2) => 250 <= position <= 320
    (:four, 0) => 15 <= position <= 75
    (:four, 1) => 105 <= position <= 165
    (:four, 2) => 195 <= position <= 255
    (:four, 3) => 285 <= position <= 345
    else => false
  }
}
