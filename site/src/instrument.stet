// A picture of the instrument from above, which moves as it's played.
import ./crank { Crank }
import ./keybox { Note }

const nut_x = 122.0
const bridge_x = 566.0

const outline = "M 150 70 C 290 66 340 8 490 8 C 600 8 660 55 660 115 C 660 175 600 222 490 222"
  + " C 340 222 290 164 150 160 Z"

// Each semitone shortens a string by the twelfth root of two.
fn stop_x(note: Note) -> F64 { bridge_x - (bridge_x - nut_x) * (F64(-note) / 12.0).exp2() }

pub view Instrument(crank: Crank, held: [Note]) {
  live note = keybox.sounding(held)

  <svg
    id="instrument"
    class.bowed={crank.speed > 0}
    class.buzzing={crank.is_buzzing}
    viewBox="0 0 740 230"
    role="img"
    aria-label="A hurdy-gurdy, whose melody strings are on {keybox.note_name(@note)}"
  >
    <Body/>
    <Wheel bearing={crank.bearing}/>
    <path class="string thick" d="M 152 154 L 500 180 L 566 182 L 640 150"/>
    <path class="string" d="M 152 150 L 500 170 L 566 172 L 644 142"/>
    <path class="string trompette" d="M 152 77 L 500 53 L 566 52 L 642 84"/>
    <Keybox held={held}/>
    <path class="stopped" d="M {nut_x} 108 H 600 M {nut_x} 122 H 600"/>
    <path
      class="string melody"
      d="M {stop_x(@note).round()} 108 H {bridge_x} M {stop_x(@note).round()} 122 H {bridge_x}"
    />
    <Dog/>
    <Handle bearing={crank.bearing}/>
    <text class="note" x="60" y="202">{keybox.note_name(@note)}</text>
    if @note == keybox.open_string { <text x="60" y="221">"open string"</text> }
  </svg>
}

view Body() {
  <defs>
    <radialGradient id="spruce" cx="0.62" r="0.62">
      <stop offset="0" stop-color="#dda45a"/>
      <stop offset="0.65" stop-color="#b9732f"/>
      <stop offset="1" stop-color="#733c16"/>
    </radialGradient>
  </defs>
  for x in [52, 78, 104] {
    <path class="peg" d="M {x} 72 V 158"/>
    <ellipse class="ebony" cx={x} cy="68" rx="9" ry="11"/>
    <ellipse class="ebony" cx={x} cy="162" rx="9" ry="11"/>
  }
  <path class="walnut" d="M 124 86 L 34 96 V 134 L 124 144 Z"/>
  <circle class="walnut" cx="28" cy="115" r="25"/>
  <path
    class="carving"
    d="M 28 115 a 4 4 0 0 1 8 0 a 9 9 0 0 1 -18 0 a 14 14 0 0 1 28 0 q 2 14 66 16"
  />
  <path class="soundboard" d={outline} fill="url(#spruce)"/>
  <path class="inlay" d={outline}/>
  <path class="sound-hole" d="M 398 52 c -6 -14 14 -20 30 -22 s 34 0 30 12"/>
  <path class="sound-hole" d="M 398 182 c -6 14 14 18 30 20 s 34 0 30 -12"/>
  <rect class="maple" x="562" y="92" width="8" height="46" rx="3"/>
  <rect class="maple" x="562" y="165" width="8" height="24" rx="3"/>
  <path class="ebony" d="M 592 97 Q 630 106 660 106 V 124 Q 630 124 592 133 Z"/>
}

// The wheel is seen edge on, so its grain slides by and bunches up toward the ends.
view Wheel(bearing: Int) {
  <rect class="ebony" x="484" y="42" width="32" height="146" rx="4"/>
  <rect class="maple" x="489" y="46" width="22" height="138" rx="5"/>
  for i in 0..9 {
    angle = F64(i * 20 + bearing % 20).to_radians()
    <path class="grain" d="M 490 {115.0 - 68.0 * angle.cos()} h 20"/>
  }
}

view Keybox(held: [Note]) {
  for key in keybox.keys {
    <rect
      class={if key.is_natural() { "slider ebony" } else { "slider maple" }}
      class.pushed={held.has(key.note)}
      x={stop_x(key.note) - 4.5}
      y="140"
      width="9"
      height={if key.is_natural() { 54 } else { 42 }}
      rx="3"
    />
  }
  <rect class="walnut" x="118" y="82" width="340" height="66" rx="5"/>
  <rect class="hollow" x="126" y="92" width="324" height="46" rx="3"/>
  for key in keybox.keys {
    <g class="slider" class.pushed={held.has(key.note)}>
      <path class="shaft" d="M {stop_x(key.note)} 97 V 140"/>
      <path class="tangent" d="M {stop_x(key.note)} 113 v 5 m 0 9 v 5"/>
    </g>
  }
}

view Dog() {
  <circle class="bark" cx="566" cy="52" r="22"/>
  <circle class="bark" cx="566" cy="52" r="34"/>
  <path class="dog" d="M 561 40 h 10 v 16 l 4 10 h -14 Z"/>
  <path class="leader" d="M 578 44 Q 600 16 626 15"/>
  <text x="682" y="19">"the loose bridge"</text>
}

view Handle(bearing: Int) {
  live knob_y = 115.0 - 58.0 * F64(bearing).to_radians().cos()

  <path class="axle" d="M 662 115 H 684 V {@knob_y} H 700"/>
  <ellipse class="maple" cx="716" cy={@knob_y} rx="19" ry="12"/>
}
