// Joins the bridge to the turns, so that each buzz that's heard is marked once.
import ./bridge { Speed, Thresholds }
import ./turns { Bearing, Turn, Turns }

pub type Crank {
  pub readonly bearing: Bearing,
  pub readonly speed: Speed,
  pub readonly is_buzzing: Bool,
  pub readonly turns: Turns,
}
  claim if @is_buzzing { @speed > 0 }

// The handle starts a little before the line, so that the first whole turn comes soon.
pub fn Crank.new() -> Crank {
  Crank { bearing: 240, speed: 0, is_buzzing: false, turns: Turns() }
}

// Returns any turn that this move ends.
pub fn Crank.turn_to(edit self, bearing: Bearing, speed: Speed, limits: Thresholds) -> Turn? {
  spec begins = not old @is_buzzing and speed > limits.start
  spec goes_on = old @is_buzzing and speed >= limits.stop
  claim @is_buzzing == (begins or goes_on)
  claim @turns.buzzes_begun == old @turns.buzzes_begun + (if begins { 1 } else { 0 })

  // No buzz is lost or repeated, even one that begins just as a turn ends.
  claim (result?.buzzes.size else 0) + @turns.current.buzzes.size
    == old @turns.current.buzzes.size + (if begins { 1 } else { 0 })

  // A new buzz is marked where the handle is, in the turn that the handle is now in.
  claim if begins { @turns.current.buzzes.last()?.from == @turns.position }
  claim (@turns.position - @turns.current.direction.sign * bearing).floor_mod(360) == 45

  was_buzzing = @is_buzzing
  @bearing = bearing
  @speed = speed
  @is_buzzing = bridge.buzzes(was_buzzing, speed, limits)
  ended = @turns.follow(bearing)
  if @is_buzzing {
    if was_buzzing { @turns.continue_buzz() } else { @turns.begin_buzz() }
  }

  ended
}

// Leaves the handle standing at `bearing`, and returns the turn that this breaks off.
pub fn Crank.stop_at(edit self, bearing: Bearing) -> Turn {
  claim not @is_buzzing and not result.is_whole
  claim result.buzzes == old @turns.current.buzzes and @turns.current.buzzes.is_empty()

  @bearing = bearing
  @speed = 0
  @is_buzzing = false
  @turns.break_off(@turns.current.direction, bearing)
}
