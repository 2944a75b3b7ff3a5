// The whole rig, drawn as it hangs over the stage.
import ../rules/devices { DeviceId, Inlet }
import ../rules/routes { cable }
import ../session
import ../wording
import ./brush { BrushBar }
import ./device { Device }
import ./pins { Pins }
import ./plan
import ./viewport { Viewport }
import ./wires { Wire }

live laid = wires.lay(session.rig, plan.current)

live traced = Set.of(session.centered.map(id => cables_through(id)) else [])

fn cables_through(id: DeviceId) -> List<Inlet> {
  chains = session.rig.inlets(id).flat_map(inlet => routes.chain(session.rig, id, inlet.line))
  chains + session.rig.fed_inlets(id)
}

pub view Plot() {
  <div class="plot">
    <BrushBar/>
    <Viewport>
      <svg
        id="rig"
        viewBox="0 0 {plan.current.width} {plan.current.height}"
        role="group"
        aria-label="The rig"
      >
        <defs>
          <linearGradient id="beam" x1="0" y1="0" x2="0" y2="1">
            <stop offset="0" stop-color="#fff3c9" stop-opacity="0.75"/>
            <stop offset="0.35" stop-color="#ffe9a8" stop-opacity="0.2"/>
            <stop offset="1" stop-color="#ffe9a8" stop-opacity="0"/>
          </linearGradient>
        </defs>
        for wire in @laid { <Cable wire={wire}/> }
        for id, place in plan.current.places key id {
          <Device id={id} place={place}/>
        }
        <Pins/>
      </svg>
    </Viewport>
  </div>
}

view Cable(wire: Wire) {
  connection = cable(wire.inlet.device, wire.inlet.line)
  path = wire.path()

  <g
    class="wire {wire.inlet.line.name}"
    class.traced={@traced.has(wire.inlet)}
    class.suspect={session.suspects.has(connection)}
    class.loose={wire.is_loose}
  >
    <title>{wording.connection(session.rig, connection)}</title>
    <path class="halo" d={path}/>
    <path class="core" d={path}/>
    if wire.is_loose {
      <circle cx={wire.points[0].x} cy={wire.points[0].y} r="4"/>
    }
  </g>
}
