import ./rhythms { behind_clicks, on_clicks }
import ./session { Session }

fn Fastest.hear(edit self, session: Session) {
  @record(session.practice?.timekeeping else panic("there's no beat"))
}

test "six turns in time earn their tempo, at their pattern alone" {
  (pattern, tempo) = (each(Pattern.two, Pattern.three, Pattern.four), each(20, 30, 50))
  var fastest = Fastest()
  fastest.hear(on_clicks(pattern, tempo, 6).play_at(tempo))
  for other in Pattern.all {
    expect fastest.at(other) == (if other == pattern { some(tempo) } else { none })
  }
}

test "six turns that only count earn nothing" {
  var fastest = Fastest()
  fastest.hear(behind_clicks(:four, 30, 6, (_, _) => 110.0).play_at(30))
  expect fastest.at(:four) is none
}

test "neither a slower run, nor a faster one that's let go halfway, changes it" {
  var fastest = Fastest()
  fastest.hear(on_clicks(:four, 40, 6).play_at(40))
  fastest.hear(on_clicks(:four, 25, 6).play_at(25))
  expect fastest.at(:four) == 40

  var session = on_clicks(:four, 50, 5).play_at(50)
  session.let_go()
  on_clicks(:four, 50, 5).play_in(edit session, 121_234)
  expect session.practice?.timekeeping?.in_time == 10
  fastest.hear(session)
  expect fastest.at(:four) == 40
}
