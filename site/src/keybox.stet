// The keys, each of which presses a wooden tangent against the melody strings to shorten them.

// Semitones above the open melody string, which is the G above middle C.
pub type Note = Int where 0 <= it <= 14

pub const open_string = 0

const names: List<Text> = ["G", "G♯", "A", "B♭", "B", "C", "C♯", "D", "E♭", "E", "F", "F♯"]

// A note in the second octave has a prime after its name.
pub fn note_name(note: Note) -> Text {
  names[note % 12] + (if note >= 12 { "′" } else { "" })
}

// `column` is how far along the row a key is. The sharps and flats sit between two columns.
pub data Key { key note: Note, letter: Text, column: F64 }

pub fn Key.is_natural(self) -> Bool { @column == @column.floor() }

pub const keys: List<Key> = [
  Key { note: 1, letter: "Q", column: 0.5 },
  Key { note: 2, letter: "A", column: 1.0 },
  Key { note: 3, letter: "W", column: 1.5 },
  Key { note: 4, letter: "S", column: 2.0 },
  Key { note: 5, letter: "D", column: 3.0 },
  Key { note: 6, letter: "R", column: 3.5 },
  Key { note: 7, letter: "F", column: 4.0 },
  Key { note: 8, letter: "T", column: 4.5 },
  Key { note: 9, letter: "G", column: 5.0 },
  Key { note: 10, letter: "H", column: 6.0 },
  Key { note: 11, letter: "U", column: 6.5 },
  Key { note: 12, letter: "J", column: 7.0 },
  Key { note: 13, letter: "I", column: 7.5 },
  Key { note: 14, letter: "K", column: 8.0 },
]

// `code` names a place on a computer's keyboard, so the keys keep their shape in any layout.
pub fn note_for_code(code: Str) -> Note? {
  keys.first_where(key => "Key{key.letter}" == code)?.note
}

// The tangent that's nearest the wheel stops the string, so the highest key is the one that's
// heard.
pub fn sounding(held: [Note]) -> Note {
  claim every note in held { note <= result }
  claim if held.is_empty() { result == open_string } else { held.has(result) }

  held.max() else open_string
}

expect keys.map(key => note_name(key.note)).join(" ") == "G♯ A B♭ B C C♯ D E♭ E F F♯ G′ G♯′ A′"
