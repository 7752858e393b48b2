// The state of the left hand: which keys are down, and how far it has come through a tune.
import ./keybox { Note }
import ./tunes { Fingering, Step, Tune }

// Several things can hold the same key, and it only comes up when they've all let go.
pub type Finger = pointer(id: Int) | keyboard(code: Text)

var fingers = Map<Finger, Note>()

pub live held = @fingers.values()
live note = keybox.sounding(@held)

pub var tune: Tune? = Tune.sailor
var place = 0
pub live steps: List<Step> = @tune?.steps() else []
pub live keynote: Note = @tune?.keynote else keybox.open_string

pub live fingering = Fingering { place: @place, held: @held }

pub fn choose(choice: Tune?) {
  @tune = choice
  @place = 0
}

pub fn press(finger: Finger, pressed: Note) {
  before = @note
  @fingers[finger] = pressed
  if @note != before { follow_tune() }
}

pub fn release(finger: Finger) {
  before = @note
  _ = @fingers.swap_remove(finger)
  if @note != before { follow_tune() }
}

pub fn release_all() { @fingers.clear() }

// The tune waits for its next note, however many wrong ones come first.
fn follow_tune() {
  if @steps.get(@place)?.note == @note { @place = (@place + 1) % @steps.size }
}
