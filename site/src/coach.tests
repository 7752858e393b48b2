import ./beat { Beat }
import ./helpers { turn_at, turn_with }
import ./practice { Practice }
import ./turns { Position }

fn remark_on(positions: [Position]) -> Text {
  turn = turn_with(positions)
  remark(Attempt { number: 1, turn, verdict: Pattern.two.judge(turn) }, :two)
}

expect remark_on([]) == "No new buzz. Ease off, and then flick harder."
expect remark_on([45]) == "Only 1 buzz of 2. Slow down between flicks."
expect remark_on([45, 100, 225]) == "3 buzzes, not 2. Try a lower sensitivity."
expect remark_on([0, 225]) == "Buzz 1 came early."

// The clicks are 500 ms apart.
fn remark_at(times: [Int], beat: Beat? = Beat(30, 4, 0)) -> Text {
  var practice = Practice(:four, keeps_time: true)
  practice.record(turn_at(times), beat: beat)
  remark(practice.recent[0], :four)
}

expect remark_at([0, 500, 1000, 1500]) == "In time: a clean coup de quatre."
expect remark_at([0, 375, 750, 1125]) == "Right places, but buzz 4 was 375 ms ahead of the beat."
expect remark_at([0, 581, 1000, 1500]) == "Right places, but buzz 2 was 81 ms behind the beat."
expect remark_at([0, 500, 1000]) == "Only 3 buzzes of 4. Slow down between flicks."

expect remark_at([0, 500, 1000, 1500], beat: none) == "Right places, but the beat wasn’t playing."

expect [-50, 0, 500].map(habit) == ["50 ms ahead", "0 ms", "500 ms behind"]
expect habits_to_come(1).starts_with("Play 1 more turn that counts,")
