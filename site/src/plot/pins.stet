// The pins on the plot that say where to test, and what to fix.
import ../rules/advice { Advice, Certainty }
import ../rules/devices { DeviceId, Kind }
import ../rules/routes { Connection, Part }
import ../session
import ../wording
import ./layout { Point, box_width }
import ./plan
import ./wires

// What a pin's flag says.
type Message = fix(Certainty) | test

live pins = find_pins(session.advice)

// They're in the order that they're drawn: confirmed faults, unconfirmed ones, and the test on top.
fn find_pins(advice: Advice) -> Map<Connection, Message> {
  faults = advice.named.keys().sorted_by(at => advice.named[at] == :unconfirmed)
  var found = Map.of(faults, at => (at, Message.fix(advice.named[at])))
  if advice.asked() is some(at) { found[at] = :test }
  found
}

pub view Pins() {
  for at, message in @pins key at {
    if at.part is :circuit(number) {
      <CircuitPin distro={at.device} number={number} message={message}/>
    } else {
      <Pin at={at} message={message}/>
    }
  }
}

// How far above its point a pin's flag is, so that it covers nobody's name.
table flag_height(kind: Kind, part: Part) -> Int {
  :lamp   | _      => 50
  :distro | :cable => 79
  _       | :cable => 50
  _       | _      => 39
}

view Pin(at: Connection, message: Message) {
  place = plan.current.places.get(at.device) else return
  kind = session.rig.kind(at.device)
  point = if at.part == :cable {
    wires.approach(session.rig, plan.current, at.inlet())
  } else if kind == :lamp {
    place
  } else {
    Point { x: place.x + box_width - 10, y: place.y + 10 }
  }

  <Flag point={point} top={-flag_height(kind, at.part)} message={message}/>
}

// A distro's breakers are too close together to have a flag each. So those with the same message
// share one, and its flags stand side by side.
view CircuitPin(distro: DeviceId, number: Int, message: Message) {
  place = plan.current.places.get(distro) else return
  x = layout.breaker_x(session.rig.circuits(distro), number)
  messages = @pins.keys().filter(at => at.is_circuit_of(distro)).map(at => @pins[at])
  flags = Set.of(messages).keys()
  before = flags.find(message) else return
  (shown, alike) = (flags.size, messages.count(it => it == message))

  <Flag
    point={Point { x: place.x + x, y: place.y + 2 }}
    top={if message == :fix(:unconfirmed) { -57 } else { -45 }}
    across={if messages.size == 1 { 0 } else { 42 + 37 * (2 * before + 1 - shown) - x }}
    message={message}
    subject={if alike == 1 { "Circuit {number}" } else { "{alike} circuits" }}
  />
}

// `top` and `across` place the flag, from the point that it stands on.
view Flag(point: Point, top: Int, message: Message, across: Int = 0, subject: Text? = none) {
  doubt: Text? = if message is :fix(certainty) { wording.doubt(certainty) } else { none }
  notes = [subject, doubt].filter_map(it => it)
  height = 21 + 12 * notes.size

  <g class="pin" class.fault={message != :test} transform="translate({point.x} {point.y})">
    <circle class="ripple" r="7"/>
    <circle r="5"/>
    <path d="M0 0 L{across} {top + height - 1}"/>
    <rect x={across - 36} y={top} width="72" height={height} rx="10.5"/>
    <text x={across} y={top + 15}>
      if message == :test { "Test here" } else { "Fix this" }
    </text>
    for index, note in notes key index {
      <text class="note" x={across} y={top + 27 + 12 * index}>{note}</text>
    }
  </g>
}
