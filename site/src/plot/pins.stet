// The pins on the plot that say where to test, and what to fix.
import ../rules/advice { Advice, Certainty }
import ../rules/devices { DeviceId, Kind }
import ../rules/routes { Connection, Part }
import ../session
import ../wording
import ./layout { Point, box_width }
import ./plan
import ./wires

const flag_width = 72
const flag_gap = 2
const note_height = 12

// What a pin's flag says.
type Message = fix(Certainty) | test

live pins = find_pins(session.advice)

// Confirmed faults come first, then unconfirmed ones, and then the test. Where flags overlap, a
// later one is on top, and in a distro's row it's further right.
fn find_pins(advice: Advice) -> Map<Connection, Message> {
  faults = advice.named.keys().sorted_by(at => advice.named[at] == :unconfirmed)
  var found = Map.of(faults, at => (at, Message.fix(advice.named[at])))
  if advice.asked() is some(at) { found[at] = :test }
  found
}

pub view Pins() {
  for at, message in @pins key at {
    if at.part is :circuit(number) {
      <CircuitPin distro={at.device} number={number} message={message}/>
    } else {
      <Pin at={at} message={message}/>
    }
  }
}

// How far above its point a pin's flag is, so that it covers nobody's name.
table flag_height(kind: Kind, part: Part) -> Int {
  :lamp   | _      => 50
  :distro | :cable => 79
  _       | :cable => 50
  _       | _      => 39
}

view Pin(at: Connection, message: Message) {
  place = plan.current.places.get(at.device) else return
  kind = session.rig.kind(at.device)
  point = if at.part == :cable {
    wires.approach(session.rig, plan.current, at.inlet())
  } else if kind == :lamp {
    place
  } else {
    Point { x: place.x + box_width - 10, y: place.y + 10 }
  }

  <Flag point={point} top={-flag_height(kind, at.part)} message={message}/>
}

// A distro's breakers are too close together to have a flag each. So those with the same message
// share one, and its flags stand in a row.
view CircuitPin(distro: DeviceId, number: Int, message: Message) {
  place = plan.current.places.get(distro) else return
  x = layout.breaker_x(session.rig.circuits(distro), number)
  on_distro = @pins.keys().filter(at => at.is_circuit_of(distro)).map(at => @pins[at])
  row = Set.of(on_distro).keys()
  position = row.find(message) else return
  alike = on_distro.count(it => it == message)

  <Flag
    point={Point { x: place.x + x, y: place.y + 2 }}
    // A flag with a doubt has another line, so it starts that much higher.
    top={if message == :fix(:unconfirmed) { -45 - note_height } else { -45 }}
    across={if on_distro.size == 1 { 0 } else { flag_x(row.size, position) - x }}
    message={message}
    subject={if alike == 1 { "Circuit {number}" } else { "{alike} circuits" }}
  />
}

// This is from a distro's left edge to the middle of one flag, in a row of `count`. The row is a
// little left of the box's middle, since the plot ends just to the right of the box.
fn flag_x(count: Int, position: Int) -> Int {
  (pitch, row_middle) = (flag_width + flag_gap, box_width / 2 - 10)
  row_start = row_middle - count * pitch / 2
  row_start + position * pitch + pitch / 2
}

// `top` and `across` place the flag, from the point that it stands on.
view Flag(point: Point, top: Int, message: Message, across: Int = 0, subject: Text? = none) {
  doubt: Text? = if message is :fix(certainty) { wording.doubt(certainty) } else { none }
  notes = [subject, doubt].filter_map(it => it)
  height = 21 + note_height * notes.size

  <g class="pin" class.fault={message != :test} transform="translate({point.x} {point.y})">
    <circle class="ripple" r="7"/>
    <circle r="5"/>
    <path d="M0 0 L{across} {top + height - 1}"/>
    <rect x={across - flag_width / 2} y={top} width={flag_width} height={height} rx="10.5"/>
    <text x={across} y={top + 15}>
      if message == :test { "Test here" } else { "Fix this" }
    </text>
    for index, note in notes key index {
      <text class="note" x={across} y={top + 27 + note_height * index}>{note}</text>
    }
  </g>
}
