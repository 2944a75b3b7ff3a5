// How a device is drawn on the plot, and what a click or a key does to it.
import unicode
import ../rules/devices { DeviceId, Line }
import ../rules/routes { Connection, inside }
import ../session
import ../wording
import ./brush
import ./layout { Point, box_height, box_width }
import ./viewport

pub view Device(id: DeviceId, place: Point) {
  device = session.rig.devices.get(id) else return
  status = session.call.status(id)

  <g
    class="device {status?.name else "unmarked"}"
    class.centered={session.centered == id}
    class.suspect={Line.all.any(line => session.suspects.has(inside(id, line)))}
    transform="translate({place.x} {place.y})"
    role="button"
    tabindex="0"
    aria-label="{device.name} on the plot"
    on.focus={viewport.follow_the_focus()}
    on.click={brush.apply(id, cause: :click_on_plot)}
    on.keydown.enter={brush.apply(id)}
    on.keydown.space.prevent={brush.apply(id)}
  >
    <title>{device.name}</title>
    if device.kind == :lamp {
      <Lamp name={device.name} state={status?.label else "Not marked"}/>
    } else {
      <Rack name={device.name} state={status?.label else device.kind.label}>
        if device.circuits == 1 { <SocketDots line={device.kind.carries(1)}/> }
        for circuit in routes.circuits(session.rig, id) key circuit {
          <Breaker at={circuit} count={device.circuits}/>
        }
      </Rack>
    }
  </g>
}

view Lamp(name: Str, state: Str) {
  <rect class="target" x="-42" y="-30" width="84" height="116" rx="12"/>
  <path class="beam" d="M-11 18 L11 18 L42 92 L-42 92 Z" fill="url(#beam)"/>
  <path class="yoke" d="M-20 4 V-14 Q-20 -20 -14 -20 H14 Q20 -20 20 -14 V4"/>
  <path
    class="body"
    d="M-11 -14 H11 Q15 -14 15 -10 V10 L12 18 H-12 L-15 10 V-10 Q-15 -14 -11 -14 Z"
  />
  <rect class="display" x="-7" y="-7" width="14" height="7" rx="1.5"/>
  <ellipse class="lens" cx="0" cy="18" rx="12" ry="4.5"/>
  <foreignObject x="-42" y="25" width="84" height="60">
    <Label name={name} state={state} is_long={unicode.display_width(name) > 10}/>
  </foreignObject>
}

view Rack(name: Str, state: Str, children: view()) {
  <rect class="target" x="-6" y="-6" width={box_width + 12} height={box_height + 12} rx="13"/>
  <rect class="body" width={box_width} height={box_height} rx="8"/>
  children()
  <foreignObject x="3" y="21" width={box_width - 6} height={box_height - 23}>
    <Label name={name} state={state} is_long={unicode.display_width(name) > 12}/>
  </foreignObject>
}

// These only hint at a box's sockets, which all carry one line.
view SocketDots(line: Line) {
  for index in 0..5 {
    <circle class="socket {line.name}" cx={24 + index * 14} cy="16" r="3.5"/>
  }
}

view Breaker(at: Connection, count: Int) {
  :circuit(number) = at.part else return
  (x, width) = (layout.breaker_x(count, number), min(20, layout.breaker_pitch(count)))

  <g class="breaker" class.suspect={session.suspects.has(at)} class.narrow={count == 12}>
    <title>{wording.connection(session.rig, at)}</title>
    <rect x={x - width / 2} y="7" width={width} height="14" rx="2"/>
    <text x={x} y="18">"{number}"</text>
  </g>
}

// It's HTML, so that the browser wraps the name to fit whichever font it has.
view Label(name: Str, state: Str, is_long: Bool) {
  <div class="caption">
    <div class="name" class.long={is_long}>{name}</div>
    if state != name { <div class="state">{state}</div> }
  </div>
}
