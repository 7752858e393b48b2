// Traditional tunes to follow, a note at a time.
import ./keybox { Note }

// The drones are tuned to the keynote. `beats` go by in one turn of the crank.
pub table Tune | title: Str            | keynote: Note | beats: Int {
  sailor       | "Drunken Sailor"      | 2             | 8
  scarborough  | "Scarborough Fair"    | 2             | 6
  moonlight    | "Au clair de la lune" | 5             | 4
}

// Each note lasts one beat, and each dash holds it for another. A bar is one turn.
fn Tune.notation(self) -> Str {
  match self {
    :sailor => """
      E - E E E - E E | E - A - C - E -    | D - D D D - D D  | D - G - B - D -
      E - E E E - E E | E - F♯ - G′ - A′ - | G′ - E - D - B - | A - - - A - - -
      """
    :scarborough => """
      A - - - A -   | E - - - E -   | B - - C B -  | A - - - - -
      - - E - G′ -  | A′ - - - G′ - | E - F♯ - D - | E - - - A′ -
      A′ - - - A′ - | G′ - - - E -  | E - D - C -  | B - G - - -
      A - - - E -   | D - - - C -   | B - A - G -  | A - - - - -
      """
    :moonlight => """
      C C C D | E - D - | C E D D | C - - -
      C C C D | E - D - | C E D D | C - - -
      D D D D | A - A - | D C B A | G - - -
      C C C D | E - D - | C E D D | C - - -
      """
  }
}

pub data Step { note: Note, beats: Int }

pub fn Tune.steps(self) -> List<Step> {
  var steps = List<Step>()
  for word in @notation().words() {
    match word {
      "|" => {}
      "-" => steps[steps.size - 1].beats += 1
      else => steps.push(Step { note: note_named(word), beats: 1 })
    }
  }

  steps
}

fn note_named(name: Str) -> Note {
  if name == keybox.note_name(keybox.open_string) { return keybox.open_string }
  key = keybox.keys.first_where(key => keybox.note_name(key.note) == name)
  key?.note else panic("no key plays {name}")
}

// How far a left hand has come through a tune, and which keys it's holding.
pub data Fingering { place: Int = 0, held: List<Note> = [] }

test "every tune fills its bars, and ends on its keynote" {
  (tune, bars) = each((Tune.sailor, 8), (Tune.scarborough, 16), (Tune.moonlight, 16))
  expect tune.steps().sum(step => step.beats) == bars * tune.beats
  expect tune.steps().last()?.note == tune.keynote
}
