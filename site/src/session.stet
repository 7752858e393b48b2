// One player at the instrument: her hand, the crank that it turns, and what she has played lately.
import ./beat { Beat, Strokes, Tempo }
import ./bridge { Thresholds }
import ./crank { Crank }
import ./geometry { Point }
import ./hand { Hand }
import ./pattern { Pattern }
import ./practice { Practice }
import ./speed_log { Sample, SpeedLog }
import ./timekeeping { Played }
import ./turns { Turn }
import ./waiting

// The pad is the area in which the hand circles.
pub const pad_width = 520.0
pub const pad_height = 450.0
pub const pad_center = Point { x: pad_width / 2.0, y: pad_height / 2.0 }
pub const handle_radius = 110.0

const earlier_turns_kept = 3

pub type Session {
  pub readonly hand: Hand? = none,
  pub readonly crank: Crank = Crank(),
  pub readonly log: SpeedLog = SpeedLog(),
  // This is none in free play.
  pub readonly practice: Practice?,
  // The tempo that she chose last, which the beat may not have reached. It's none unless she's
  // keeping time.
  pub readonly tempo: Tempo?,
  // This is none while the beat is silent.
  pub readonly beat: Beat? = none,
  // The newest is first.
  settled_turns: List<Turn> = [],
  // Only what the hand has done since this time can begin or end a buzz.
  listening_since: F64 = 0.0,
  // How long after its stamp the latest report arrived. The session's times go by the stamps.
  delay: F64 = 0.0,
}
  // Nothing buzzes once the hand has let go, and no turn is left waiting for its verdict.
  claim if @hand is none { not @crank.is_buzzing }
  claim if @hand is none { @crank.wait.turn is none }
  // So taking hold again throws nothing away.
  claim if @hand is none {
    @crank.turns.current.buzzes.is_empty() and not @crank.turns.current.is_whole
  }
  // The chart ends in a buzz just while one sounds, and ends at rest once the hand has let go.
  claim @log.ends_in_buzz() == @crank.is_buzzing
  claim if @hand is none { @log.ends_at_rest() }
  // The dial's earlier turns are the very ones that were judged.
  claim if @practice is some(practice) {
    every age, turn in @settled_turns {
      practice.history.get(practice.history.size - 1 - age) == turn
    }
  }
  // Turns are timed just when she's keeping time.
  claim if @practice is some(practice) { (practice.timekeeping is none) == (@tempo is none) }
  // The beat has the pattern's strokes.
  claim if @beat is some(beat) { @tempo is not none and beat.strokes == strokes_in(@practice) }
  // Nothing that the hand does can change the pattern, or a verdict that has been given.
  claim every pub method {
    match old @practice {
      some(before) => @practice is some(after) and after.carries_on(before)
      none => @practice is none
    }
  }

pub fn Session.new(pattern: Pattern?, tempo: Tempo? = none) -> Session {
  claim result.practice?.pattern == pattern and result.ended_turns().is_empty()
  claim result.tempo == tempo

  Session {
    practice: pattern.map(chosen => Practice(chosen, keeps_time: tempo is not none)),
    tempo,
  }
}

// Free play has one click a turn.
fn strokes_in(practice: Practice?) -> Strokes { practice?.pattern.strokes else 1 }

// Starts the beat afresh, or silences it. That changes no buzz, no mark and no score.
pub fn Session.set_beat_start(edit self, start: Int?) {
  claim identical(self, Session { ..old self, beat: @beat })
  claim @beat?.start == if @tempo is none { none } else { start }
  claim if @beat is some(beat) {
    every click: Int { beat.tempo_after(click) == @tempo }
  }

  @beat = if @tempo is some(tempo) and start is some(time) {
    Beat(tempo, strokes_in(@practice), time)
  } else {
    none
  }
}

// This doesn't let go of the crank, and changes no buzz, no mark and no score.
pub fn Session.change_tempo(edit self, tempo: Tempo, now: Int) {
  claim identical(self, Session { ..old self, tempo: @tempo, beat: @beat })
  claim @tempo == if old @tempo is none { none } else { some(tempo) }

  claim match old @beat {
    some(before) => @beat is some(after) and after.has_changed_from(before, tempo, now)
    none => @beat is none
  }

  if @tempo is none { return }
  @tempo = tempo
  if edit @beat is some(beat) { beat.change_tempo(tempo, now) }
}

// The last few turns that have ended, with or without a verdict yet. The newest is first.
pub fn Session.earlier_turns(self) -> List<Turn> {
  spec ended = @ended_turns()
  claim result.size == min(listed(@crank.wait.turn).size + @settled_turns.size, 3)
  claim if @practice is not none {
    every age, turn in result { ended.get(ended.size - 1 - age) == turn }
  }

  var earlier = @settled_turns
  if @crank.wait.turn is some(latest) { earlier.insert(0, latest) }
  earlier.truncate(earlier_turns_kept)
  earlier
}

pub fn Session.take_hold(edit self, point: Point, time: F64, delay: F64 = 0.0) {
  claim @has_let_go_since(old self)
  claim identical(@delay, delay)

  // The chart stays at rest for all the time that nobody held the crank.
  claim @log.samples.last() is some(sample) and sample.speed == 0 and not (sample.time < time)

  @let_go()
  hand = Hand(point, time, pad_center)
  _ = @crank.stop_at(hand.bearing())
  @log.add_rest(time)
  @hand = hand
  @listening_since = time
  @delay = delay
  @settled_turns.clear()
}

pub fn Session.move_to(edit self, point: Point, time: F64, limits: Thresholds, delay: F64 = 0.0) {
  claim @has_moved_since(old self)
  claim @has_followed_hand_since(old self, limits)

  // waiting.stet says how the figures in these claims add up.
  claim @crank.wait.is_shorter_than(if @crank.doubtful_onset is none { 61.0 } else { 111.0 }, time)
  claim identical(@delay, delay) and if @hand is some(hand) { not (hand.time() < time) }

  @delay = delay
  if edit @hand is some(hand) { hand.move_to(point, time) }
  @follow_hand(time, limits)
  proof waiting.waits_are_short(time, @hand?.time() else 0.0, @crank.wait.since)
}

// A frame comes at `now` on the page's clock. The reports of the last `delay` may still be on their
// way, so that time isn't silence.
pub fn Session.wait_until(edit self, now: F64, limits: Thresholds) {
  claim @has_moved_since(old self)
  claim @has_followed_hand_since(old self, limits)

  // A verdict comes even if the pointer never reports again.
  claim @crank.wait.is_shorter_than(111.0, now - old @delay)

  // However late the reports are, a hand can't seem to stop until 50 ms after the last one came.
  claim identical(@delay, old @delay)
  claim if old @hand is some(hand) and now - old @delay - 50.0 <= hand.time() {
    identical(@hand, old @hand)
  }

  time = now - @delay
  if edit @hand is some(hand) { hand.wait_until(time) }
  @follow_hand(time, limits)
  proof waiting.waits_are_short(time, @hand?.time() else 0.0, @crank.wait.since)
}

pub fn Session.let_go(edit self) {
  claim @hand is none
  claim @has_let_go_since(old self)

  // A turn that has reached the line is scored, however soon the hand lets go.
  claim if old @practice is some(before) and old @crank.wait.turn is some(turn) and turn.is_whole {
    @practice is some(after)
      and after.attempted == before.attempted + 1
      and if before.pattern.judge(turn) == :counted {
        after.counted == before.counted + 1 and after.longest_run > before.run
      } else {
        after.counted == before.counted
      }
  }

  if @hand is none { return }
  @settle()
  broken_off = @crank.stop_at(@crank.bearing)
  @log.add_rest(@log.latest_time())
  @keep(broken_off)
  @hand = none
}

// This runs after each report and each frame.
fn Session.follow_hand(edit self, time: F64, limits: Thresholds) {
  claim @has_moved_since(old self)
  claim @has_followed_hand_since(old self, limits)
  claim if @crank.wait.ended_at() is some(since) and @hand is some(hand) {
    hand.time() - 60.0 < since or (@crank.doubtful_onset is not none and time - 110.0 < since)
  }

  claim if old @practice is some(before) { @practice is some(after) and after.carries_on(before) }

  @turn_crank(time, limits)
  spec midway = @practice
  @give_due_verdict(time)
  proof if old @practice is some(before) and midway is some(between) and @practice is some(after) {
    practice.carries_on_twice(before, between, after)
  }
}

// Gives the crank the hand's latest motion, and charts what it does.
fn Session.turn_crank(edit self, time: F64, limits: Thresholds) {
  claim if old @practice is some(before) { @practice is some(after) and after.carries_on(before) }

  hand = @hand else return
  (was_buzzing, motion) = (@crank.is_buzzing, hand.motion(@listening_since))
  displaced = @crank.turn_to(hand.bearing(), hand.time(), motion, hand.onset(limits.start), limits)

  // What led up to this change says nothing about the next one.
  if @crank.is_buzzing != was_buzzing { @listening_since = hand.time() }
  @log.add(Sample { time, speed: @crank.speed, is_buzzing: @crank.is_buzzing })
  if displaced is some(turn) { @keep(turn) }
}

// Scores the turn that's waiting, if its wait is over.
fn Session.give_due_verdict(edit self, time: F64) {
  claim if old @practice is some(before) { @practice is some(after) and after.carries_on(before) }

  hand_time = @hand?.time() else return
  is_in_doubt = @crank.doubtful_onset is not none
  match @crank.wait.due_at(time, hand_time, is_in_doubt) {
    :not_yet => {}
    :all_heard => @settle()
    :out_of_time => {
      // That rise can't be marked in its own turn any more, so only what follows may start a buzz.
      @listening_since = hand_time
      @settle()
    }
  }
}

fn Session.settle(edit self) {
  if @crank.settle() is some(ended) { @keep(ended) }
}

fn Session.keep(edit self, ended: Turn) {
  // A turn is timed by the beat that's playing.
  claim if old @practice?.timekeeping is some(before) {
    @practice?.timekeeping is some(after)
      and after.history == before.history + [Played { turn: ended, beat: @beat }]
  }

  if edit @practice is some(practice) { practice.record(ended, beat: @beat) }
  @settled_turns.insert(0, ended)
  @settled_turns.truncate(earlier_turns_kept)
}

// Every turn of the practice that has ended, in order: those that are scored, and then any that's
// waiting for its verdict. Scoring that one leaves this list as it was, so it's scored just once.
spec fn Session.ended_turns(self) -> [Turn] {
  practice = @practice else return []
  practice.history + listed(@crank.wait.turn)
}

spec fn listed(turn: Turn?) -> [Turn] {
  if turn is some(only) { [only] } else { [] }
}

// A move adds the turn that it ends, if any. No turn is lost, repeated or moved, and only the
// newest can change, by gaining a buzz that was heard late.
spec fn Session.has_moved_since(self, before: Session) -> Bool {
  if before.hand is none or before.practice is none {
    return @ended_turns() == before.ended_turns()
  }

  expected = before.ended_turns() + listed(before.crank.turns.turn_ended_by(@crank.bearing))
  found = @ended_turns()
  found.size == expected.size and every i in 0..found.size {
    found[i] == expected[i] or (i == found.size - 1 and has_one_more_buzz(found[i], expected[i]))
  }
}

spec fn has_one_more_buzz(turn: Turn, than: Turn) -> Bool {
  turn == Turn { ..than, buzzes: turn.buzzes }
    and than.buzzes.is_prefix_of(turn.buzzes)
    and turn.buzzes.size == than.buzzes.size + 1
}

// The crank has the hand's bearing and motion. A turn waits for 60 ms of the hand's time, from the
// move that ended it, since that's how long a buzz can take to be heard. It only waits longer while
// one is in doubt.
spec fn Session.has_followed_hand_since(self, before: Session, limits: Thresholds) -> Bool {
  hand = @hand else return before.hand is none
  has_ended_turn = before.crank.turns.turn_ended_by(@crank.bearing) is not none
  ended_at = if has_ended_turn { some(hand.time()) } else { before.crank.wait.ended_at() }
  is_too_soon = ended_at is some(time) and hand.time() - 60.0 < time
  is_waiting = is_too_soon or @crank.doubtful_onset is not none
  motion = hand.motion(before.listening_since)
  @crank.bearing == hand.bearing()
    and @crank.is_buzzing
      == bridge.buzzes(before.crank.is_buzzing, before.crank.lull, motion, limits)
    and if is_waiting { @crank.wait.ended_at() == ended_at } else { @crank.wait.turn is none }
}

// Letting go scores any turn that was waiting, and then the one that it breaks off.
spec fn Session.has_let_go_since(self, before: Session) -> Bool {
  if before.hand is none or before.practice is none {
    return @ended_turns() == before.ended_turns()
  }

  broken_off = Turn { ..before.crank.turns.current, is_whole: false }
  @crank.wait.turn is none and @ended_turns() == before.ended_turns() + [broken_off]
}
