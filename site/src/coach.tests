import ./helpers { turn_with }
import ./turns { Position }

fn remark_on(positions: [Position]) -> Text {
  turn = turn_with(positions)
  remark(Attempt { number: 1, turn, verdict: Pattern.two.judge(turn) }, :two)
}

expect remark_on([]) == "No new buzz. Ease off, and then flick harder."
expect remark_on([45]) == "Only 1 buzz of 2. Slow down between flicks."
expect remark_on([45, 100, 225]) == "3 buzzes, not 2. Try a lower sensitivity."
expect remark_on([0, 225]) == "Buzz 1 came early."
