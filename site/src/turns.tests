import ./helpers { onset_at }

// Visits each bearing, and returns the turns that ended on the way.
fn Turns.visit(edit self, bearings: [Bearing]) -> List<Turn> {
  var ended = List<Turn>()
  for bearing in bearings {
    if @follow(bearing) is some(turn) { ended.push(turn) }
  }

  ended
}

// Going clockwise, the line is at a bearing of 315.
fn just_over_the_line() -> Turns {
  var turns = Turns()
  _ = turns.visit([90, 200, 320])
  turns
}

test "the first turn is only a lead-in, and the next is whole" {
  var turns = Turns()
  expect turns.visit([90, 200, 315, 90, 200, 314]).map(turn => turn.is_whole) == [false]
  expect turns.visit([315]).map(turn => turn.is_whole) == [true]
}

test "rocking over the line ends no turn" {
  var turns = just_over_the_line()
  expect turns.visit([300, 330, 300, 330, 290]).is_empty()
  expect turns.position == -25
}

test "going well back breaks the turn off, and turns then run the other way" {
  var turns = just_over_the_line()
  expect turns.visit([100, 60]).is_empty()
  expect turns.visit([59]) == [Turn { direction: :clockwise, is_whole: false }]
  expect turns.visit([45, 270, 150, 45]).last()
    == Turn { direction: :counterclockwise, is_whole: true }
}

test "a buzz that rings over the line stays in the turn where it began" {
  var turns = just_over_the_line()
  _ = turns.visit([90, 200, 300])
  var pending: Turn? = none
  turns.begin_buzz(onset_at(300), edit pending)
  _ = turns.visit([310])
  turns.continue_buzz()
  ended = turns.visit([330])
  turns.continue_buzz()
  expect ended[0].buzzes == [Buzz { number: 0, from: 345, to: 355, time: 0 }]
  expect turns.current.buzzes.is_empty()
}

type Step = move(Bearing) | begin_buzz(Bearing) | continue_buzz | let_go(Bearing)

test "every buzz is found in exactly one turn" (steps: List<Step>) {
  var turns = Turns(), all = List<Turn>()
  for step in steps {
    match step {
      :move(bearing) => all.append(turns.visit([bearing]))
      :begin_buzz(bearing) => {
        var pending = all.pop()
        turns.begin_buzz(onset_at(bearing), edit pending)
        if pending is some(turn) { all.push(turn) }
      }
      :continue_buzz => turns.continue_buzz()
      :let_go(bearing) => all.push(turns.break_off(:clockwise, bearing))
    }
  }

  all.push(turns.current)
  found = all.flat_map(turn => turn.buzzes.map(buzz => buzz.number))
  expect found == List.filled_by(steps.count(step => step is :begin_buzz(_)), i => i)
}
