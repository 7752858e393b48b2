// The steps that the proofs about a beat's stretches need.
part of beat

proof fn clicks_are_in_order(beat: Beat) {
  claim every later: Int {
    every earlier in 0..later {
      beat.due(earlier * beat.strokes) < beat.due(later * beat.strokes)
    }
  }

  prove every later: Int {
    every earlier in 0..later {
      beat.due(earlier * beat.strokes) < beat.due(later * beat.strokes)
    }
  } by {
    comes_before(beat, earlier * beat.strokes, later * beat.strokes)
  }
}

proof fn comes_before(beat: Beat, earlier: Int, later: Int) {
  require 0 <= earlier <= later
  claim earlier == later or beat.due(earlier) < beat.due(later)

  if earlier < later { comes_before(beat, earlier, later - 1) }
}

proof fn stretches_are_in_order(beat: Beat) {
  claim every later in 0..beat.stretches.size {
    every earlier in 0..later { beat.stretches[earlier].click < beat.stretches[later].click }
  }
}

// A stretch's own sums are right from its first click to the first of the next.
proof fn on_stretch(beat: Beat, place: Int, click: Int) {
  require 0 <= place < beat.stretches.size and beat.stretches[place].click <= click
  require place + 1 == beat.stretches.size or click <= beat.stretches[place + 1].click

  spec stretch = beat.stretches[place]
  claim beat.exact_ticks(click)
    == stretch.offset * ticks_per_ms
      + stretch.spare_ticks
      + (click - stretch.click) * stroke_ticks(stretch.tempo, beat.strokes)

  decreases (place, click - beat.stretches[place].click)

  stretches_are_in_order(beat)
  if click > stretch.click {
    on_stretch(beat, place, click - 1)
  } else if place > 0 {
    on_stretch(beat, place - 1, click)
  }
}

proof fn finds_last_click_before(beat: Beat, place: Int, time: Int, click: Int) {
  require 0 <= place < beat.stretches.size and beat.stretches[place].offset < time - beat.start
  require place + 1 == beat.stretches.size or beat.stretches[place + 1].offset >= time - beat.start

  spec stretch = beat.stretches[place]
  spec ticks = (time - beat.start - stretch.offset) * ticks_per_ms - stretch.spare_ticks

  require click == stretch.click + (ticks - 1) / stroke_ticks(stretch.tempo, beat.strokes)

  claim click >= 0 and beat.due(click) < time <= beat.due(click + 1)

  stretches_are_in_order(beat)
  on_stretch(beat, place, click)
  on_stretch(beat, place, click + 1)
}

proof fn is_turn_after(beat: Beat, time: Int, click: Int) {
  require click >= 0 and beat.due(click) < time <= beat.due(click + 1)
  claim beat.turn_from(time) == click / beat.strokes + 1

  spec turn = beat.turn_from(time)
  if turn * beat.strokes <= click { comes_before(beat, turn * beat.strokes, click) }
  comes_before(beat, click + 1, (click / beat.strokes + 1) * beat.strokes)
}

// `after` has the first `kept` stretches of `before`, and then one that takes the place of the
// rest.
proof fn is_cut_at(before: Beat, after: Beat, kept: Int) {
  require after.strokes == before.strokes and after.start == before.start
  require kept + 1 == after.stretches.size and kept <= before.stretches.size
  require every i in 0..kept { after.stretches[i] == before.stretches[i] }

  spec last = after.stretches[kept]

  require every i in kept..before.stretches.size { before.stretches[i].click >= last.click }

  claim every click: Int {
    click < 0
      or after.tempo_after(click)
        == if click < last.click { before.tempo_after(click) } else { last.tempo }
  }

  claim every click in 0..=last.click { after.exact_ticks(click) == before.exact_ticks(click) }
}
