// The whole rig, drawn as it hangs over the stage.
import page
import unicode
import extra/zoomable { Zoom, Zoomable }
import ../rules/advice { Advice, Certainty }
import ../rules/routes { Connection, Part, cable, inside }
import ../rules/devices { DeviceId, Inlet, Kind, Line }
import ../session
import ../wording
import ./brush { BrushBar }
import ./layout { Point, box_height, box_width }
import ./panning
import ./wires { Wire }

var zoom = Zoom()

// Whether the latest centering was by a click on the plot, which mustn't move under the pointer.
var was_clicked = false
var was_large = false

live plan = layout.arrange(session.rig)
live is_large = panning.is_large(@plan)
live laid = wires.lay(session.rig, @plan)

live traced = Set.of(session.centered.map(id => cables_through(id)) else [])

// What a pin's flag says.
type Message = fix(Certainty) | test

live pins = find_pins(session.advice)

// They're in the order that they're drawn: confirmed faults, unconfirmed ones, and the test on top.
fn find_pins(advice: Advice) -> Map<Connection, Message> {
  faults = advice.named.keys().sorted_by(at => advice.named[at] == :unconfirmed)
  var found = Map.of(faults, at => (at, Message.fix(advice.named[at])))
  if advice.asked() is some(at) { found[at] = :test }
  found
}

fn cables_through(id: DeviceId) -> List<Inlet> {
  chains = session.rig.inlets(id).flat_map(inlet => routes.chain(session.rig, id, inlet.line))
  chains + session.rig.fed_inlets(id)
}

task follow_the_center {
  restart on session.centered, session.centerings

  if @was_clicked {
    @was_clicked = false
    return
  }

  await next_draw()
  pan_to(".device.centered")
}

// A large rig opens zoomed in. That zoom would suit no small one that takes its place.
task frame_a_large_rig {
  restart on session.openings, @is_large

  if @was_large and not @is_large { @zoom = Zoom() }
  @was_large = @is_large
  if not @is_large { return }

  await next_draw()
  frame = page.rect(".zoomable-frame") else return
  picture = page.rect("#rig") else return
  target = page.rect(".device.centered .target") else return
  @zoom = panning.around(panning.full_size(@plan, frame), picture, target)
}

fn pan_to(device: Str) {
  if @zoom.scale <= 1.0 { return }
  picture = page.rect("#rig") else return
  target = page.rect("{device} .target") else return
  @zoom = panning.showing(@zoom, picture, target)
}

pub view Plot() {
  <div class="plot">
    <BrushBar/>
    <Zoomable
      class="frame"
      label="Stage plot"
      fills={true}
      most={panning.most_scale(@plan)}
      zoom={edit @zoom}
    >
      <svg id="rig" viewBox="0 0 {@plan.width} {@plan.height}" role="group" aria-label="The rig">
        <defs>
          <linearGradient id="beam" x1="0" y1="0" x2="0" y2="1">
            <stop offset="0" stop-color="#fff3c9" stop-opacity="0.75"/>
            <stop offset="0.35" stop-color="#ffe9a8" stop-opacity="0.2"/>
            <stop offset="1" stop-color="#ffe9a8" stop-opacity="0"/>
          </linearGradient>
        </defs>
        for wire in @laid { <Cable wire={wire}/> }
        for id, place in @plan.places key id {
          <Device id={id} place={place}/>
        }
        for at, message in @pins key at {
          if at.part is :circuit(number) {
            <CircuitPin distro={at.device} number={number} message={message}/>
          } else {
            <Pin at={at} message={message}/>
          }
        }
      </svg>
    </Zoomable>
  </div>
}

view Cable(wire: Wire) {
  connection = cable(wire.inlet.device, wire.inlet.line)
  path = wire.path()

  <g
    class="wire {wire.inlet.line.name}"
    class.traced={@traced.has(wire.inlet)}
    class.suspect={session.suspects.has(connection)}
    class.loose={wire.is_loose}
  >
    <title>{wording.connection(session.rig, connection)}</title>
    <path class="halo" d={path}/>
    <path class="core" d={path}/>
    if wire.is_loose {
      <circle cx={wire.points[0].x} cy={wire.points[0].y} r="4"/>
    }
  </g>
}

view Device(id: DeviceId, place: Point) {
  device = session.rig.devices.get(id) else return
  status = session.call.status(id)

  <g
    class="device {status?.name else "unmarked"}"
    class.centered={session.centered == id}
    class.suspect={Line.all.any(line => session.suspects.has(inside(id, line)))}
    transform="translate({place.x} {place.y})"
    role="button"
    tabindex="0"
    aria-label="{device.name} on the plot"
    // A click gives it the focus too, but not visibly.
    on.focus={pan_to(".device:focus-visible")}
    on.click={
      @was_clicked = true
      brush.apply(id)
    }
    on.keydown.enter={brush.apply(id)}
    on.keydown.space.prevent={brush.apply(id)}
  >
    <title>{device.name}</title>
    if device.kind == :lamp {
      <Lamp name={device.name} state={status?.label else "Not marked"}/>
    } else {
      <Rack name={device.name} state={status?.label else device.kind.label}>
        if device.circuits == 1 { <Sockets line={device.kind.gives}/> }
        for circuit in routes.circuits(session.rig, id) key circuit {
          <Breaker at={circuit} count={device.circuits}/>
        }
      </Rack>
    }
  </g>
}

view Lamp(name: Str, state: Str) {
  <rect class="target" x="-42" y="-30" width="84" height="116" rx="12"/>
  <path class="beam" d="M-11 18 L11 18 L42 92 L-42 92 Z" fill="url(#beam)"/>
  <path class="yoke" d="M-20 4 V-14 Q-20 -20 -14 -20 H14 Q20 -20 20 -14 V4"/>
  <path
    class="body"
    d="M-11 -14 H11 Q15 -14 15 -10 V10 L12 18 H-12 L-15 10 V-10 Q-15 -14 -11 -14 Z"
  />
  <rect class="display" x="-7" y="-7" width="14" height="7" rx="1.5"/>
  <ellipse class="lens" cx="0" cy="18" rx="12" ry="4.5"/>
  <foreignObject x="-42" y="25" width="84" height="60">
    <Label name={name} state={state} is_long={unicode.display_width(name) > 10}/>
  </foreignObject>
}

view Rack(name: Str, state: Str, children: view()) {
  <rect class="target" x="-6" y="-6" width={box_width + 12} height={box_height + 12} rx="13"/>
  <rect class="body" width={box_width} height={box_height} rx="8"/>
  children()
  <foreignObject x="3" y="21" width={box_width - 6} height={box_height - 23}>
    <Label name={name} state={state} is_long={unicode.display_width(name) > 12}/>
  </foreignObject>
}

view Sockets(line: Line) {
  for index in 0..5 {
    <circle class="socket {line.name}" cx={24 + index * 14} cy="16" r="3.5"/>
  }
}

view Breaker(at: Connection, count: Int) {
  :circuit(number) = at.part else return
  (x, width) = (layout.breaker_x(count, number), min(20, layout.breaker_pitch(count)))

  <g class="breaker" class.suspect={session.suspects.has(at)} class.narrow={count == 12}>
    <title>{wording.connection(session.rig, at)}</title>
    <rect x={x - width / 2} y="7" width={width} height="14" rx="2"/>
    <text x={x} y="18">"{number}"</text>
  </g>
}

// It's HTML, so that the browser wraps the name to fit whichever font it has.
view Label(name: Str, state: Str, is_long: Bool) {
  <div class="caption">
    <div class="name" class.long={is_long}>{name}</div>
    if state != name { <div class="state">{state}</div> }
  </div>
}

// How far above its point a pin's flag is, so that it covers nobody's name.
table flag_height(kind: Kind, part: Part) -> Int {
  :lamp   | _      => 50
  :distro | :cable => 79
  _       | :cable => 50
  _       | _      => 39
}

view Pin(at: Connection, message: Message) {
  place = @plan.places.get(at.device) else return
  kind = session.rig.kind(at.device)
  point = if at.part == :cable {
    wires.approach(session.rig, @plan, at.inlet())
  } else if kind == :lamp {
    place
  } else {
    Point { x: place.x + box_width - 10, y: place.y + 10 }
  }

  <Flag point={point} top={-flag_height(kind, at.part)} message={message}/>
}

// A distro's breakers are too close together to have a flag each. So those with the same message
// share one, and its flags stand side by side.
view CircuitPin(distro: DeviceId, number: Int, message: Message) {
  place = @plan.places.get(distro) else return
  x = layout.breaker_x(session.rig.circuits(distro), number)
  messages = @pins.keys().filter(at => at.is_circuit_of(distro)).map(at => @pins[at])
  flags = Set.of(messages).keys()
  before = flags.find(message) else return
  (shown, alike) = (flags.size, messages.count(it => it == message))

  <Flag
    point={Point { x: place.x + x, y: place.y + 2 }}
    top={if message == :fix(:unconfirmed) { -57 } else { -45 }}
    across={if messages.size == 1 { 0 } else { 42 + 37 * (2 * before + 1 - shown) - x }}
    message={message}
    subject={if alike == 1 { "Circuit {number}" } else { "{alike} circuits" }}
  />
}

// `top` and `across` place the flag, from the point that it stands on.
view Flag(point: Point, top: Int, message: Message, across: Int = 0, subject: Text? = none) {
  doubt: Text? = if message is :fix(certainty) { wording.doubt(certainty) } else { none }
  notes = [subject, doubt].filter_map(it => it)
  height = 21 + 12 * notes.size

  <g class="pin" class.fault={message != :test} transform="translate({point.x} {point.y})">
    <circle class="ripple" r="7"/>
    <circle r="5"/>
    <path d="M0 0 L{across} {top + height - 1}"/>
    <rect x={across - 36} y={top} width="72" height={height} rx="10.5"/>
    <text x={across} y={top + 15}>
      if message == :test { "Test here" } else { "Fix this" }
    </text>
    for index, note in notes key index {
      <text class="note" x={across} y={top + 27 + 12 * index}>{note}</text>
    }
  </g>
}
