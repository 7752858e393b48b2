// One player at the instrument: her hand, the crank that it turns, and what she has played lately.
import ./bridge { Thresholds }
import ./crank { Crank }
import ./geometry { Point }
import ./hand { Hand }
import ./pattern { Pattern }
import ./practice { Practice }
import ./speed_log { Sample, SpeedLog }
import ./turns { Turn }

// The pad is the area in which the hand circles.
pub const pad_width = 520.0
pub const pad_height = 450.0
pub const pad_center = Point { x: pad_width / 2.0, y: pad_height / 2.0 }
pub const handle_radius = 110.0

const earlier_turns_kept = 3

pub type Session {
  pub readonly hand: Hand? = none,
  pub readonly crank: Crank = Crank(),
  pub readonly log: SpeedLog = SpeedLog(),
  // This is none in free play.
  pub readonly practice: Practice?,
  // The newest is first.
  pub readonly earlier_turns: List<Turn> = [],
}
  // Nothing buzzes once the hand has let go.
  claim if @hand is none { not @crank.is_buzzing }

pub fn Session.new(pattern: Pattern?) -> Session {
  Session { practice: pattern.map(chosen => Practice(chosen)) }
}

pub fn Session.take_hold(edit self, point: Point, time: F64) {
  @let_go()
  hand = Hand(point, time, pad_center)
  _ = @crank.stop_at(hand.bearing())
  @hand = hand
  @earlier_turns.clear()
}

pub fn Session.move_to(edit self, point: Point, time: F64, limits: Thresholds) {
  if edit @hand is some(hand) { hand.move_to(point, time) }
  @follow_hand(time, limits)
}

pub fn Session.wait_until(edit self, time: F64, limits: Thresholds) {
  if edit @hand is some(hand) { hand.wait_until(time) }
  @follow_hand(time, limits)
}

pub fn Session.let_go(edit self) {
  claim @hand is none

  if @hand is none { return }
  @keep(@crank.stop_at(@crank.bearing))
  @hand = none
}

fn Session.follow_hand(edit self, time: F64, limits: Thresholds) {
  hand = @hand else return
  if @crank.turn_to(hand.bearing(), hand.speed(), limits) is some(ended) { @keep(ended) }
  @log.add(Sample { time, speed: @crank.speed, is_buzzing: @crank.is_buzzing })
}

fn Session.keep(edit self, ended: Turn) {
  if edit @practice is some(practice) { practice.record(ended) }
  @earlier_turns.insert(0, ended)
  @earlier_turns.truncate(earlier_turns_kept)
}
