// The state of the left hand: which keys are down.
import ./keybox { Note }

// Several things can hold the same key, and it only comes up when they've all let go.
pub type Finger = pointer(id: Int) | keyboard(code: Text)

var fingers = Map<Finger, Note>()

pub live held = @fingers.values()
pub live note = keybox.sounding(@held)

pub fn press(finger: Finger, pressed: Note) { @fingers[finger] = pressed }

pub fn release(finger: Finger) { _ = @fingers.swap_remove(finger) }

pub fn release_all() { @fingers.clear() }
