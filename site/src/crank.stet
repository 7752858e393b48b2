// Joins the bridge to the turns, so that each buzz that's heard is marked once.
import ./bridge { Speed, Thresholds }
import ./turns { Bearing, Buzz, Turn, Turns, adds_mark, ends_with_mark }

pub type Crank {
  pub readonly bearing: Bearing,
  pub readonly speed: Speed,
  pub readonly is_buzzing: Bool,
  pub readonly turns: Turns,
  // The turn that has just ended. It's held until no buzz that began in it can still be heard.
  pub readonly pending: Turn? = none,
}
  claim if @is_buzzing { @speed > 0 }

// The handle starts a little before the line, so that the first whole turn comes soon.
pub fn Crank.new() -> Crank {
  Crank { bearing: 240, speed: 0, is_buzzing: false, turns: Turns() }
}

// If this move sets off a buzz, `onset` is where the hand went above the threshold.
// A turn that this move ends becomes the pending one. If that displaces another, it's returned.
pub fn Crank.turn_to(
  edit self,
  bearing: Bearing,
  speed: Speed,
  onset: Bearing,
  limits: Thresholds,
) -> Turn? {
  spec begins = not old @is_buzzing and speed > limits.start
  spec goes_on = old @is_buzzing and speed >= limits.stop
  claim @is_buzzing == (begins or goes_on)
  claim @turns.buzzes_begun == old @turns.buzzes_begun + (if begins { 1 } else { 0 })

  // No buzz is lost or repeated, even one that begins just as a turn ends.
  claim marks_in(result) + marks_in(@pending) + @turns.current.buzzes.size
    == marks_in(old @pending) + old @turns.current.buzzes.size + (if begins { 1 } else { 0 })
  claim result is none or result == old @pending

  // Only a turn that ends can displace the pending one. Whichever is left waiting stays as it was,
  // unless it gets the new mark.
  spec ended_turn = (old @turns).turn_ended_by(bearing)
  spec waiting = if ended_turn is none { old @pending } else { ended_turn }
  claim if ended_turn is none { result is none } else { result == old @pending }
  claim @pending == waiting
    or (begins
      and waiting is some(before)
      and @pending is some(after)
      and adds_mark(before, after, old @turns.buzzes_begun, onset))
  claim @bearing == bearing and @speed == speed

  // A turn that goes on keeps its direction, and stays whole. The one after a whole turn is whole.
  claim if ended_turn is none {
    @turns.current == Turn { ..old @turns.current, buzzes: @turns.current.buzzes }
  }

  claim if ended_turn?.is_whole == true { @turns.current.is_whole }

  // A mark stays where it was put.
  claim if ended_turn is none {
    every i, was in old @turns.current.buzzes {
      @turns.current.buzzes.get(i) is some(now) and now == Buzz { ..was, to: now.to }
    }
  }

  // A new buzz is marked at its onset, wherever the handle is by now.
  spec number = old @turns.buzzes_begun
  claim if begins {
    ends_with_mark(@turns.current, number, onset)
      or (@pending is some(turn) and ends_with_mark(turn, number, onset))
  }

  claim (@turns.position - @turns.current.direction.sign * bearing).floor_mod(360) == 45

  was_buzzing = @is_buzzing
  @bearing = bearing
  @speed = speed
  @is_buzzing = bridge.buzzes(was_buzzing, speed, limits)
  displaced = if @turns.follow(bearing) is some(ended) {
    replace(edit @pending, some(ended))
  } else {
    none
  }

  if @is_buzzing {
    if was_buzzing { @turns.continue_buzz() } else { @turns.begin_buzz(onset, edit @pending) }
  }

  displaced
}

spec fn marks_in(turn: Turn?) -> Int { turn?.buzzes.size else 0 }

// Gives up the pending turn to be judged. Nothing can be added to it after that.
pub fn Crank.settle(edit self) -> Turn? {
  claim result == old @pending and @pending is none

  @pending.take()
}

// Leaves the handle standing at `bearing`, and returns the turn that this breaks off.
pub fn Crank.stop_at(edit self, bearing: Bearing) -> Turn {
  proved require @pending is none
  claim not @is_buzzing and not result.is_whole
  claim result.buzzes == old @turns.current.buzzes and @turns.current.buzzes.is_empty()

  @bearing = bearing
  @speed = 0
  @is_buzzing = false
  @turns.break_off(@turns.current.direction, bearing)
}
