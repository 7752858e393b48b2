// The choice of tune, and the next few notes of it.
import ./keybox { Note, note_name }
import ./melody
import ./tunes { Tune }

const notes_shown = 14

pub view TuneGuide(place: Int) {
  <div class="tune-guide">
    <select
      aria-label="Tune"
      value={melody.tune?.name else "none"}
      on.change={melody.choose(Tune.from_name(value))}
      // The open list takes the keyboard, so the page wouldn't hear a key come up.
      on.pointerdown={melody.release_all()}
      on.keydown={if may_open_list(event.key) { melody.release_all() }}
    >
      for tune in Tune.all { <option value={tune.name}>{tune.title}</option> }
      <option value="none">"No tune"</option>
    </select>
    if melody.steps.is_empty() {
      <p>"The drones are in G, and every dark key fits them."</p>
    } else {
      <ol aria-label="The next notes">
        for ahead in 0..notes_shown {
          note = melody.steps[(place + ahead) % melody.steps.size].note
          <li><b>{note_name(note)}</b><small>{letter_for(note)}</small></li>
        }
      </ol>
    }
  </div>
}

// Each of these opens a list on some system, with Alt or without.
fn may_open_list(key: Str) -> Bool { key is " " | "Enter" | "ArrowUp" | "ArrowDown" | "F4" }

fn letter_for(note: Note) -> Text {
  keybox.keys.first_where(key => key.note == note)?.letter else "let go"
}
