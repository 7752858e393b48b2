// The row of keys on the screen, and the computer's keys that play them or change the tempo.
import browser
import ./keybox { Key, Note, note_name }
import ./melody
import ./metronome

fn is_playing_key(code: Str) -> Bool {
  keybox.note_for_code(code) is not none or metronome.step_for_code(code) is not none
}

pub fn key_down(event: KeyEvent) {
  if event.ctrl or event.meta or event.alt or not is_playing_key(event.code) { return }
  event.prevent_default()
  if event.repeat { return }
  if keybox.note_for_code(event.code) is some(note) { melody.press(:keyboard(event.code), note) }
  if metronome.step_for_code(event.code) is some(step) { metronome.step_tempo(step) }
}

pub fn key_up(event: KeyEvent) {
  // A Mac doesn't report the keys that are let go while Command is down.
  if event.key == "Meta" { melody.release_all() } else { melody.release(:keyboard(event.code)) }
}

// The page doesn't hear a key come up while a context menu is open. The pad and the keys have none.
fn let_go_for_context_menus() {
  document.on_contextmenu(event => if not event.default_prevented { melody.release_all() })
}

pub view Keyboard(held: [Note], next: Note?) {
  <div class="keyboard" role="group" aria-label="Melody keys" on.mount={let_go_for_context_menus()}>
    for key in keybox.keys {
      <KeyButton this={key} is_down={held.has(key.note)} is_next={next == key.note}/>
    }
  </div>
}

view KeyButton(this: Key, is_down: Bool, is_next: Bool) {
  <button
    class={if this.is_natural() { "plain natural" } else { "plain accidental" }}
    class.next={is_next}
    style.left="{(this.column - 0.1) / 8.4 * 100.0}%"
    aria-label="Play {note_name(this.note)}"
    aria-pressed={is_down}
    aria-keyshortcuts={this.letter}
    on.pointerdown={if event.button == 0 { melody.press(:pointer(event.id), this.note) }}
    // With this handler, the key hears the pointer lift even after it has slid off.
    on.pointermove={}
    on.pointerup={melody.release(:pointer(event.id))}
    on.pointercancel={melody.release(:pointer(event.id))}
    on.contextmenu={event.prevent_default()}
    on.keydown={
      if event.key is " " | "Enter" and not event.repeat {
        melody.press(:keyboard(event.code), this.note)
      }
    }
  >
    <span>{note_name(this.note)}</span>
    <kbd>{this.letter}</kbd>
  </button>
}
