// The area in which the pointer circles. The dial follows the center that's estimated for the hand.
import ./dial { Dial }
import ./geometry { Point }
import ./metronome
import ./placement { place_dial }
import ./player
import ./session { Session, pad_center, pad_height, pad_width }
import ./shapes
import ./speaker
import ./stage

// Circling with the button held down is tiring on a trackpad, so hovering can be made to do.
var cranks_by_hovering = false

pub view HoverSwitch() {
  <label class="hover-switch">
    <input
      type="checkbox"
      role="switch"
      checked={@cranks_by_hovering}
      on.change={set_hovering(checked)}
    />
    "Crank without holding the button"
  </label>
}

fn set_hovering(is_on: Bool) {
  @cranks_by_hovering = is_on
  player.let_go()
}

pub view Pad(session: Session) {
  live placement = place_dial(session.hand?.circle.center else pad_center)
  live hint = if stage.is_demonstrating {
    "Play along, or press the dial to take over."
  } else if session.hand is none {
    (if @cranks_by_hovering { "Hover" } else { "Press" }) + " on the dial and draw slow circles."
  } else {
    ""
  }

  <div class="pad" class.held={session.hand is not none}>
    <svg
      id="pad"
      viewBox="0 0 {pad_width} {pad_height}"
      role="img"
      aria-label="The crank. Circle the pointer here to turn it."
      on.pointerdown={if event.button == 0 { take_hold(event) }}
      on.pointermove={follow(event)}
      on.pointerup={if not is_hover(event) { player.lift(event.id) }}
      on.pointerleave={if is_hover(event) { player.lift(event.id) }}
      on.pointercancel={player.lift(event.id)}
      on.contextmenu={event.prevent_default()}
    >
      <g
        class="center"
        style.translate="{@placement.hub.x}px {@placement.hub.y}px"
        style.scale="{@placement.scale()}"
      >
        <Dial session={session} scale={@placement.scale()} guide={metronome.guide}/>
      </g>
      if session.hand is some(hand) {
        <polyline class="trail" points={hand.trail.map(shapes.coordinates).join(" ")}/>
      }
    </svg>
    <p class="hint">{@hint}</p>
    <SoundNotice/>
  </div>
}

view SoundNotice() {
  match speaker.status {
    // A mouse's press is enough to allow sound, but a finger has to lift as well.
    :waiting => <p class="notice touch-only">"Tap once to turn on the sound."</p>
    :unavailable => <p class="notice" role="alert">"The sound couldn't start in this browser."</p>
    :playing => {}
  }
}

fn take_hold(event: PointerEvent) {
  stage.stop_demo()
  player.take_hold(event.id, point_of(event), event.time_stamp)
}

fn follow(event: PointerEvent) {
  if is_hover(event) and not stage.is_demonstrating { take_hold(event) }
  player.move_to(event.id, point_of(event), event.time_stamp)
}

fn is_hover(event: PointerEvent) -> Bool { @cranks_by_hovering and not event.touch }

fn point_of(event: PointerEvent) -> Point {
  Point { x: event.x, y: event.y } * (pad_width / event.width)
}
