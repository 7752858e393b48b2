// One player at the instrument: her hand, the crank that it turns, and what she has played lately.
import ./bridge { Thresholds }
import ./crank { Crank }
import ./geometry { Point }
import ./hand { Hand }
import ./pattern { Pattern }
import ./practice { Practice }
import ./speed_log { Sample, SpeedLog }
import ./turns { Turn }

// The pad is the area in which the hand circles.
pub const pad_width = 520.0
pub const pad_height = 450.0
pub const pad_center = Point { x: pad_width / 2.0, y: pad_height / 2.0 }
pub const handle_radius = 110.0

const earlier_turns_kept = 3

pub type Session {
  pub readonly hand: Hand? = none,
  pub readonly crank: Crank = Crank(),
  pub readonly log: SpeedLog = SpeedLog(),
  // This is none in free play.
  pub readonly practice: Practice?,
  // The newest is first.
  settled_turns: List<Turn> = [],
  // When the crank's pending turn ended.
  pending_since: F64? = none,
}
  // Nothing buzzes once the hand has let go, and no turn is left waiting for its verdict.
  claim if @hand is none { not @crank.is_buzzing }
  claim if @hand is none { @crank.pending is none }

pub fn Session.new(pattern: Pattern?) -> Session {
  Session { practice: pattern.map(chosen => Practice(chosen)) }
}

// The last few turns that have ended, with or without a verdict yet. The newest is first.
pub fn Session.earlier_turns(self) -> List<Turn> {
  var earlier = @settled_turns
  if @crank.pending is some(pending) { earlier.insert(0, pending) }
  earlier.truncate(earlier_turns_kept)
  earlier
}

pub fn Session.take_hold(edit self, point: Point, time: F64) {
  @let_go()
  hand = Hand(point, time, pad_center)
  _ = @crank.stop_at(hand.bearing())
  @hand = hand
  @settled_turns.clear()
}

pub fn Session.move_to(edit self, point: Point, time: F64, limits: Thresholds) {
  if edit @hand is some(hand) { hand.move_to(point, time) }
  @follow_hand(time, limits)
}

pub fn Session.wait_until(edit self, time: F64, limits: Thresholds) {
  if edit @hand is some(hand) { hand.wait_until(time) }
  @follow_hand(time, limits)
}

pub fn Session.let_go(edit self) {
  claim @hand is none

  // A turn that has reached the line is scored, however soon the hand lets go.
  claim if old @practice is some(before) and old @crank.pending is some(turn) and turn.is_whole {
    @practice is some(after)
      and after.attempted == before.attempted + 1
      and if before.pattern.judge(turn) == :counted {
        after.counted == before.counted + 1 and after.longest_streak > before.streak
      } else {
        after.counted == before.counted
      }
  }

  if @hand is none { return }
  @settle()
  @keep(@crank.stop_at(@crank.bearing))
  @hand = none
}

fn Session.follow_hand(edit self, time: F64, limits: Thresholds) {
  hand = @hand else return
  displaced = @crank.turn_to(hand.bearing(), hand.speed(), hand.onset(limits.start), limits)
  if displaced is some(turn) { @keep(turn) }
  if @crank.pending is not none {
    since = @pending_since else hand.time()
    if hand.remembers_before(since) { @pending_since = since } else { @settle() }
  }

  @log.add(Sample { time, speed: @crank.speed, is_buzzing: @crank.is_buzzing })
}

fn Session.settle(edit self) {
  if @crank.settle() is some(ended) { @keep(ended) }
}

fn Session.keep(edit self, ended: Turn) {
  @pending_since = none
  if edit @practice is some(practice) { practice.record(ended) }
  @settled_turns.insert(0, ended)
  @settled_turns.truncate(earlier_turns_kept)
}
