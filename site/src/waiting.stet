// A turn's wait for its verdict. A buzz is heard a moment after it began, so a turn that has just
// ended may still be owed one. Times are in milliseconds, on the clock of the reports' stamps.
//
// The claims here and in session.stet write out these figures, apart from the code's constants:
// - 60 is the usual wait, in the hand's own time. Its speed is averaged over that long.
// - 50 is how far the hand's time trails a frame's, while a silent pointer may yet report.
// - 110 is the longest wait, in two ways. A silent hand's usual wait takes 60 + 50, and a buzz
//   that's in doubt is given until then too.
// - 61 and 111 are 60 and 110, with a millisecond for rounding.
import ./hand { speed_window }
import ./turns { Turn }

// A turn waits no longer than this for a buzz that's in doubt, so that its verdict is still prompt.
const longest_wait = 110.0

// The turn that's waiting, if any, and the hand's time when it ended.
pub data Wait { turn: Turn? = none, since: F64 = 0.0 }

// Only one turn waits at a time. If another was waiting, it's returned.
pub fn Wait.begin(edit self, ended: Turn, hand_time: F64) -> Turn? {
  @since = hand_time
  replace(edit @turn, some(ended))
}

// A verdict is due once every buzz of its turn has been heard, or one has been in doubt too long.
pub type Due = not_yet | all_heard | out_of_time

pub fn Wait.due_at(self, now: F64, hand_time: F64, is_in_doubt: Bool) -> Due {
  // What the hand did in that turn may still be counting toward its speed.
  if @turn is none or hand_time - speed_window < @since { return :not_yet }
  if not is_in_doubt { return :all_heard }
  if now - longest_wait < @since { :not_yet } else { :out_of_time }
}

// When the turn that's waiting ended, if there is one.
pub spec fn Wait.ended_at(self) -> F64? {
  if @turn is none { none } else { @since }
}

// No turn that ended `limit` or more before `now` is still waiting. The range, of some 30 years,
// keeps rounding out of it.
pub spec fn Wait.is_shorter_than(self, limit: F64, now: F64) -> Bool {
  if @ended_at() is some(since) and 0.0 <= now <= 1e12 { now - limit < since } else { true }
}

pub proof fn waits_are_short(now: F64, hand_time: F64, since: F64) {
  spec is_waiting = 0.0 <= now <= 1e12 and hand_time - 60.0 < since

  // A report brings the hand's time up to `now`.
  claim if is_waiting and not (hand_time < now) { now - 61.0 < since }

  // A frame brings it to within 50 ms of `now`.
  claim if is_waiting and not (hand_time < now - 50.0) { now - 111.0 < since }

  // The wait for a buzz in doubt goes by `now` itself.
  claim if 0.0 <= now <= 1e12 and now - 110.0 < since { now - 111.0 < since }
}
