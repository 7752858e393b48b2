// Divides the crank's motion into turns, and gives each buzz to the turn in which it began.

// Degrees clockwise from the top of the circle.
pub type Bearing = Int where 0 <= it < 360

// Turns meet at a line this far before the top. The first stroke of every pattern is at the top, so
// one that comes a little early still falls in the turn that it was meant for.
pub const line_to_top = 45

// The hand may slip back this many degrees. Any more means that it has changed direction.
const slack = 40

// Degrees past the line, in the direction of the turn. It's negative if the hand has slipped back.
pub type Position = Int where -slack <= it < 360

pub table Direction | sign: Int {
  clockwise         | 1
  counterclockwise  | -1
}

fn Direction.opposite(self) -> Direction {
  if self == :clockwise { :counterclockwise } else { :clockwise }
}

fn Direction.position_of(self, bearing: Bearing) -> Position {
  (@sign * bearing + line_to_top).floor_mod(360)
}

// Where and when the hand went above the upper threshold. The time is in milliseconds.
pub data Onset { bearing: Bearing, time: Int }

// Buzzes are numbered from 0, in the order that they began. The `time` is their onset's.
pub data Buzz { key number: Int, from: Position, to: Position, time: Int }

// A turn is whole if it began at the line, and hasn't been broken off before reaching it again.
pub data Turn { direction: Direction, is_whole: Bool, buzzes: List<Buzz> = [] }

pub type Turns {
  pub readonly current: Turn,
  pub readonly position: Position,
  pub readonly buzzes_begun: Int,
  pub readonly buzzes_in_ended_turns: Int,
  furthest: Position,
}
  claim 0 <= @furthest and @furthest - slack <= @position <= @furthest
  // The current turn has just the buzzes that no earlier turn took, and has each of them once.
  claim @buzzes_in_ended_turns + @current.buzzes.size == @buzzes_begun
  claim every i in 0..@current.buzzes.size {
    @current.buzzes[i].number == @buzzes_in_ended_turns + i
  }

pub fn Turns.new() -> Turns {
  current = Turn { direction: :clockwise, is_whole: false }
  Turns { current, position: 0, buzzes_begun: 0, buzzes_in_ended_turns: 0, furthest: 0 }
}

// Moves the crank to `bearing` by the shorter way round, and returns any turn that this ends.
pub fn Turns.follow(edit self, bearing: Bearing) -> Turn? {
  claim @buzzes_begun == old @buzzes_begun
  claim @position.floor_mod(360) == (@current.direction.sign * bearing + 45).floor_mod(360)
  claim match result {
    some(ended) => ended.buzzes == old @current.buzzes and @current.buzzes.is_empty()
    none => @current == old @current
  }

  // A turn ends just when the hand comes round to the line, or goes back by more than 40 degrees.
  // The next one is whole if it begins at the line, and otherwise it runs the other way.
  spec reached = (old self).position_after(bearing)
  claim result == (old self).turn_ended_by(bearing)
  claim if result is none {
    @position == reached and @furthest == max(old @furthest, reached)
  } else {
    @furthest == @position
      and @current.is_whole == (reached >= 360)
      and (@current.direction == old @current.direction) == (reached >= 360)
  }

  // Rocking over the line can't complete a turn. The hand has to come from the circle's far half.
  claim if result is some(ended) and ended.is_whole {
    old @current.is_whole and old @position > 180
  }

  direction = @current.direction
  step = (direction.position_of(bearing) - @position + 180).floor_mod(360) - 180
  next = @position + step
  if next >= 360 { return @start(direction, next - 360, is_whole: true) }
  if next < @furthest - slack { return @break_off(direction.opposite(), bearing) }

  @position = next
  @furthest = max(@furthest, next)
  none
}

// How far past the current turn's first line the hand is, once it has moved to `bearing`.
spec fn Turns.position_after(self, bearing: Int) -> Int {
  // It lies at that bearing, and is reached by the shorter way round.
  claim (result - 45 - @current.direction.sign * bearing).floor_mod(360) == 0
  claim -180 <= result - @position < 180

  onward = (@current.direction.sign * bearing + 45 - @position).floor_mod(360)
  @position + (if onward < 180 { onward } else { onward - 360 })
}

// The turn that a move to `bearing` has to end, if any.
pub spec fn Turns.turn_ended_by(self, bearing: Int) -> Turn? {
  reached = @position_after(bearing)
  if reached >= 360 { return @current }
  if @furthest - reached > 40 { return Turn { ..@current, is_whole: false } }
  none
}

// Ends the current turn short of the line, and returns it. The next one starts at `bearing`.
pub fn Turns.break_off(edit self, direction: Direction, bearing: Bearing) -> Turn {
  claim @buzzes_begun == old @buzzes_begun
  claim result.buzzes == old @current.buzzes and @current.buzzes.is_empty()
  claim not result.is_whole and not @current.is_whole
  claim result.direction == old @current.direction and @current.direction == direction
  claim @furthest == @position == (direction.sign * bearing + 45).floor_mod(360)

  Turn { ..@start(direction, direction.position_of(bearing)), is_whole: false }
}

fn Turns.start(edit self, direction: Direction, at: Position, is_whole: Bool = false) -> Turn {
  require at >= 0

  @position = at
  @furthest = at
  @buzzes_in_ended_turns = @buzzes_begun
  replace(edit @current, Turn { direction, is_whole })
}

// Marks a buzz that's heard now, and began at `onset`. If the crank has left that place behind in
// `pending`, which is the turn that has just ended, the buzz is that turn's.
pub fn Turns.begin_buzz(edit self, onset: Onset, edit pending: Turn?) {
  spec number = old @buzzes_begun
  claim @buzzes_begun == number + 1 and @position == old @position and @furthest == old @furthest

  // Exactly one of the two turns gets the mark.
  spec is_left_behind =
    ((old @current).direction.sign * onset.bearing + 45).floor_mod(360) > old @furthest
  claim if is_left_behind and old @current.buzzes.is_empty() and old pending is some(before) {
    @current == old @current and pending is some(after) and adds_mark(before, after, number, onset)
  } else {
    pending == old pending and adds_mark(old @current, @current, number, onset)
  }

  // A mark late in a turn is never taken for a slip behind its first line, at the same bearing.
  claim if not is_left_behind { @current.buzzes.last() is some(mark) and mark.from >= 0 }
  claim if pending != old pending { pending?.buzzes.last() is some(mark) and mark.from >= 0 }

  ahead = @current.direction.position_of(onset.bearing)
  is_reached = ahead <= @furthest
  if not is_reached and @current.buzzes.is_empty() and edit pending is some(ended) {
    from = ended.direction.position_of(onset.bearing)
    has_reached_line = ended.direction == @current.direction
    ended.buzzes.push(Buzz {
      number: @buzzes_begun,
      from,
      to: if has_reached_line { 359 } else { from },
      time: onset.time,
    })

    @buzzes_in_ended_turns += 1
  } else {
    has_slipped_back = not is_reached and ahead >= 360 - slack
    from = if has_slipped_back { ahead - 360 } else { ahead }
    to = max(from, @position)
    @current.buzzes.push(Buzz { number: @buzzes_begun, from, to, time: onset.time })
  }

  @buzzes_begun += 1
}

pub spec fn adds_mark(before: Turn, after: Turn, number: Int, onset: Onset) -> Bool {
  buzz = after.buzzes.last() else return false
  after.direction == before.direction
    and after.is_whole == before.is_whole
    and after.buzzes == before.buzzes + [buzz]
    and ends_with_mark(after, number, onset)
}

// Whether the turn's last buzz has this number, and the onset's time and place on the dial.
pub spec fn ends_with_mark(turn: Turn, number: Int, onset: Onset) -> Bool {
  buzz = turn.buzzes.last() else return false
  buzz.number == number
    and buzz.time == onset.time
    and (turn.direction.sign * (buzz.from - 45)).floor_mod(360) == onset.bearing
}

// Lengthens the latest buzz. One that rings on over the line adds nothing to the new turn.
pub fn Turns.continue_buzz(edit self) {
  claim @buzzes_begun == old @buzzes_begun and @current.buzzes.size == old @current.buzzes.size
  claim every i in 0..@current.buzzes.size {
    @current.buzzes[i].from == (old @current.buzzes)[i].from
  }

  claim @current == Turn { ..old @current, buzzes: @current.buzzes }
  claim @position == old @position and @furthest == old @furthest

  if @current.buzzes.is_empty() { return }
  edit latest = @current.buzzes[@current.buzzes.size - 1]
  latest.to = max(latest.to, @position)
}

// A hand that keeps circling is never cheated of a turn, and is never given one that it didn't
// make. From the line, it gets one whole turn for each 360 degrees, in steps of any size short of
// half a turn. This is here only to be proved, so nothing calls it.
pub fn circling_makes_whole_turns(edit turns: Turns, steps: [Int]) -> List<Turn> {
  proved require turns.current.is_whole and turns.furthest == 0 and turns.position == 0
  proved require every step in steps { 0 <= step < 180 }
  claim result.size == steps.sum() / 360
  claim every turn in result { turn.is_whole }

  var ended = List<Turn>()
  for done, step in steps {
    invariant turns.current.is_whole and turns.furthest == turns.position
    invariant 360 * ended.size + turns.position == steps[..done].sum()

    bearing = (turns.current.direction.sign * (turns.position + step - 45)).floor_mod(360)
    if turns.follow(bearing) is some(turn) { ended.push(turn) }
  }

  ended
}
