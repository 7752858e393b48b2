import ./helpers { turn_with }

test "a buzz in each sector counts, up to the sectors' edges" {
  expect Pattern.two.judge(turn_with([5, 265])) == :counted
  expect Pattern.three.judge(turn_with([80, 130, 320])) == :counted
  expect Pattern.four.judge(turn_with([15, 165, 195, 345])) == :counted
}

test "a miss names the first buzz that was out, and which way" {
  expect Pattern.two.judge(turn_with([4, 266])) == :early(0)
  expect Pattern.three.judge(turn_with([45, 165, 321])) == :late(2)
}

test "two buzzes in one sector don't make up for an empty one" {
  expect Pattern.two.judge(turn_with([20, 70])) == :early(1)
}

test "the number of buzzes has to be right" {
  expect Pattern.two.judge(turn_with([])) == :too_few
  expect Pattern.four.judge(turn_with([45, 135, 225])) == :too_few
  expect Pattern.two.judge(turn_with([45, 225, 300])) == :too_many
}

test "part of a turn doesn't count, even with the right buzzes" {
  expect Pattern.two.judge(Turn { ..turn_with([45, 225]), is_whole: false }) == :not_whole
}

test "a position is in a sector up to its edges" {
  expect Pattern.three.has_sector_at(each(10, 80, 130, 200, 250, 320))
  expect not Pattern.three.has_sector_at(each(-40, 9, 81, 129, 201, 249, 321))
}
