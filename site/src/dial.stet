// The crank seen end on, with each buzz marked around it. It's drawn around the origin, and has to
// stay within placement's `dial_reach` of it.
import ./geometry { polar }
import ./pattern { Pattern }
import ./session { Session, handle_radius }
import ./shapes { angle_of, arc, wedge }
import ./turns { Direction, Turn }

const face_radius = 172.0
const mark_radius = 152.0

// The dial is shown at `scale`. Its numbers and marks shrink less than the rest, and its small
// print not at all, so that they can still be read. A beat's `guide` is in degrees past the top.
pub view Dial(session: Session, scale: F64, guide: F64?) {
  live boost = 1.0 / scale.sqrt()
  live crank = session.crank
  live direction = @crank.turns.current.direction
  live pattern = session.practice?.pattern

  <g class="dial" class.buzzing={@crank.is_buzzing}>
    <circle class="face" r={face_radius}/>
    <circle class="ticks" r={face_radius - 3.0} pathLength="72"/>
    if @pattern is some(pattern) {
      <Sectors pattern={pattern} direction={@direction} inner={36.0} outer={face_radius - 2.0}/>
      <StrokeNumbers pattern={pattern} direction={@direction} size={28.0 * @boost}/>
    }
    <Track direction={@direction} scale={scale}/>
    // Earlier turns spread outward like a tree's rings, so steady playing lines up in spokes.
    for age, turn in session.earlier_turns() key age {
      <g class="earlier" opacity={0.8 - 0.25 * F64(age)}>
        <Marks
          turn={turn}
          pattern={@pattern}
          radius={face_radius + 13.0 * F64(age + 1)}
          size={4.5 * @boost}
        />
      </g>
    }
    <g class="current">
      <Marks
        turn={@crank.turns.current}
        pattern={@pattern}
        radius={mark_radius}
        size={9.0 * @boost}
      />
    </g>
    <Handle bearing={@crank.bearing}/>
    if guide is some(degrees) {
      <Guide bearing={F64(@direction.sign) * degrees} boost={@boost}/>
    }
  </g>
}

pub view Sectors(pattern: Pattern, direction: Direction, inner: F64, outer: F64) {
  <g>
    for stroke in 0..pattern.strokes {
      middle = angle_of(pattern.target(stroke), direction)
      reach = F64(pattern.reach)
      <path class="sector" d={wedge(inner, outer, middle - reach, middle + reach)}/>
    }
  </g>
}

view StrokeNumbers(pattern: Pattern, direction: Direction, size: F64) {
  <g font-size={size}>
    for stroke in 0..pattern.strokes {
      spot = polar(70.0, angle_of(pattern.target(stroke), direction))
      <text class="stroke-number" x={spot.x} y={spot.y}>"{stroke + 1}"</text>
    }
  </g>
}

// The handle's path, with arrows for the direction and the line where a turn begins.
view Track(direction: Direction, scale: F64) {
  <circle class="track" r={handle_radius}/>
  for position in [0, 90, 180, 270] {
    <path
      class="arrow"
      d="M -4 -7 l 8 7 l -8 7"
      transform="rotate({angle_of(position, direction)}) translate(0 {-handle_radius}) scale({direction.sign} 1)"
    />
  }
  <g class="line" transform="rotate({angle_of(0, direction)})">
    <path d="M 0 -126 V -216" stroke-width={1.5 / scale}/>
    <text y="-223" font-size={14.0 / scale}>"new turn"</text>
  </g>
}

// Each buzz is a dot where it began, with a tail for as long as it lasted.
pub view Marks(turn: Turn, pattern: Pattern?, radius: F64, size: F64) {
  for buzz in turn.buzzes {
    from = angle_of(buzz.from, turn.direction)
    spot = polar(radius, from)
    is_in_sector = pattern?.has_sector_at(buzz.from)
    <g class="mark" class.hit={is_in_sector == true} class.stray={is_in_sector == false}>
      <path d={arc(radius, from, angle_of(buzz.to, turn.direction))} stroke-width={size}/>
      <circle cx={spot.x} cy={spot.y} r={size} stroke-width={size / 3.0}/>
    </g>
  }
}

view Handle(bearing: Int) {
  <g class="handle" transform="rotate({bearing})">
    <path class="arm" d="M 0 0 C 34 -14 30 -42 0 -55 S -34 -96 0 {-handle_radius}"/>
    <circle class="hub" r="17"/>
    <path class="slot" d="M -7 0 H 7 M 0 -7 V 7"/>
    <circle class="knob" cy={-handle_radius} r="19"/>
    <circle class="hub" cy={-handle_radius} r="5"/>
  </g>
}

// A ring that's wider than the handle's knob, so that both show when the hand is keeping up.
view Guide(bearing: F64, boost: F64) {
  <g class="guide" transform="rotate({bearing.to_fixed(1)})">
    <circle cy={-handle_radius} r="25" stroke-width={3.5 * boost}/>
  </g>
}
