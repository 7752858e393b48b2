// Joins the bridge to the turns, so that each buzz that's heard is marked once.
import ./bridge { Motion, Speed, Thresholds }
import ./turns { Bearing, Buzz, Onset, Turn, Turns, adds_mark, ends_with_mark }
import ./waiting { Wait }

pub type Crank {
  pub readonly bearing: Bearing,
  pub readonly speed: Speed,
  pub readonly is_buzzing: Bool,
  // The lowest speed that the hand has dropped to since the last buzz. It starts from rest.
  pub readonly lull: Speed = 0,
  // Where the hand went above the threshold, for as long as that may be only a tremor.
  pub readonly doubtful_onset: Onset? = none,
  pub readonly turns: Turns,
  // This holds the turn that has just ended, until no buzz that began in it can still be heard.
  pub readonly wait: Wait = Wait {},
}
  claim if @is_buzzing { @speed > 0 }

// The handle starts a little before the line, so that the first whole turn comes soon.
pub fn Crank.new() -> Crank {
  Crank { bearing: 240, speed: 0, is_buzzing: false, turns: Turns() }
}

// If this move takes the speed above the threshold, `onset` is where and when the hand did so.
// A turn that this move ends begins to wait at `time`. If that displaces another, it's returned.
pub fn Crank.turn_to(
  edit self,
  bearing: Bearing,
  time: F64,
  motion: Motion,
  onset: Onset,
  limits: Thresholds,
) -> Turn? {
  spec sounds = bridge.buzzes(old @is_buzzing, old @lull, motion, limits)
  spec begins = sounds and not old @is_buzzing
  spec began_at = old @doubtful_onset else onset
  claim @is_buzzing == sounds
  claim @lull
    == (if old @is_buzzing { motion.dropped_to } else { min(old @lull, motion.dropped_to) })
  claim @turns.buzzes_begun == old @turns.buzzes_begun + (if begins { 1 } else { 0 })

  // No buzz is lost or repeated, even one that begins just as a turn ends.
  claim marks_in(result) + marks_in(@wait.turn) + @turns.current.buzzes.size
    == marks_in(old @wait.turn) + old @turns.current.buzzes.size + (if begins { 1 } else { 0 })
  claim result is none or result == old @wait.turn

  // Only a turn that ends can displace the waiting one. Whichever is left waiting stays as it was,
  // unless it gets the new mark.
  spec ended_turn = (old @turns).turn_ended_by(bearing)
  spec waiting = if ended_turn is none { old @wait.turn } else { ended_turn }
  claim if ended_turn is none { result is none } else { result == old @wait.turn }
  claim @wait.turn == waiting
    or (begins
      and waiting is some(before)
      and @wait.turn is some(after)
      and adds_mark(before, after, old @turns.buzzes_begun, began_at))
  claim identical(@wait.since, if ended_turn is none { old @wait.since } else { time })
  claim @bearing == bearing and @speed == motion.speed

  // A turn that goes on keeps its direction, and stays whole. The one after a whole turn is whole.
  claim if ended_turn is none {
    @turns.current == Turn { ..old @turns.current, buzzes: @turns.current.buzzes }
  }

  claim if ended_turn?.is_whole == true { @turns.current.is_whole }

  // A mark stays where it was put.
  claim if ended_turn is none {
    every i, was in old @turns.current.buzzes {
      @turns.current.buzzes.get(i) is some(now) and now == Buzz { ..was, to: now.to }
    }
  }

  // A new buzz is marked at its onset, however long it was in doubt and wherever the handle is now.
  spec is_in_doubt = motion.speed > limits.start and not sounds
  claim @doubtful_onset == (if is_in_doubt { some(began_at) } else { none })
  spec number = old @turns.buzzes_begun
  claim if begins {
    ends_with_mark(@turns.current, number, began_at)
      or (@wait.turn is some(turn) and ends_with_mark(turn, number, began_at))
  }

  claim (@turns.position - @turns.current.direction.sign * bearing).floor_mod(360) == 45

  was_buzzing = @is_buzzing
  @bearing = bearing
  @speed = motion.speed
  @is_buzzing = bridge.buzzes(was_buzzing, @lull, motion, limits)
  @lull = if was_buzzing { motion.dropped_to } else { min(@lull, motion.dropped_to) }
  first_onset = @doubtful_onset.take() else onset
  if @speed > limits.start and not @is_buzzing { @doubtful_onset = first_onset }
  displaced = if @turns.follow(bearing) is some(ended) { @wait.begin(ended, time) } else { none }
  if @is_buzzing {
    if was_buzzing {
      @turns.continue_buzz()
    } else {
      @turns.begin_buzz(first_onset, edit @wait.turn)
    }
  }

  displaced
}

spec fn marks_in(turn: Turn?) -> Int { turn?.buzzes.size else 0 }

// Gives up the waiting turn to be judged. Nothing can be added to it after that, so an onset that's
// still in doubt is forgotten.
pub fn Crank.settle(edit self) -> Turn? {
  claim result == old @wait.turn and @wait.turn is none and @doubtful_onset is none

  @doubtful_onset = none
  @wait.turn.take()
}

// Leaves the handle standing at `bearing`, and returns the turn that this breaks off.
pub fn Crank.stop_at(edit self, bearing: Bearing) -> Turn {
  proved require @wait.turn is none
  claim not @is_buzzing and not result.is_whole
  claim result.buzzes == old @turns.current.buzzes and @turns.current.buzzes.is_empty()

  @bearing = bearing
  @speed = 0
  @is_buzzing = false
  @lull = 0
  @turns.break_off(@turns.current.direction, bearing)
}

// A hand that keeps one pace begins one buzz at most, whatever went before and however long it goes
// on. Its speed may swing by any amount, short of bringing a fast hand to a standstill. Each move
// is a bearing, a time, a motion and an onset. This is here only to be proved, so nothing calls it.
pub fn steady_hand_buzzes_once(
  edit crank: Crank,
  pace: Speed,
  moves: [(Bearing, F64, Motion, Onset)],
  limits: Thresholds,
) {
  proved require every move in moves { move.2.reached <= pace <= move.2.dropped_to }
  proved require every move in moves { move.2.speed > 0 or pace <= bridge.middle_of(limits) }
  claim crank.turns.buzzes_begun <= old crank.turns.buzzes_begun + 1

  spec earlier = crank.turns.buzzes_begun
  for (bearing, time, motion, onset) in moves {
    // Once its one buzz has ended, that pace is too slow to begin another.
    invariant if crank.turns.buzzes_begun > earlier and not crank.is_buzzing {
      pace <= crank.lull and pace <= bridge.middle_of(limits)
    }

    _ = crank.turn_to(bearing, time, motion, onset, limits)
  }
}
