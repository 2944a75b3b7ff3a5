// A device's two chains, to follow plug by plug.
import icons { Icon }
import widgets/menus
import ../rules/devices { DeviceId, Inlet, Line }
import ../rules/findings { dead_at, live_at }
import ../rules/leads
import ../rules/routes { Connection, cable, inside }
import ../session
import ../wording

const max_hops = 9

table Standing | label: Str {
  suspect      | "Suspect"
  dead         | "Dead"
  sound        | "Live"
  unknown      | "Untested"
}

live sound = leads.known_sound(session.rig, session.call.findings)

fn standing(connection: Connection) -> Standing {
  if session.suspects.has(connection) { return :suspect }
  if session.call.was_live(connection) == false { return :dead }
  if @sound.has(connection) { :sound } else { :unknown }
}

pub view Chains(device: DeviceId) {
  for line in Line.all {
    if routes.exists(session.rig, inside(device, line)) { <Chain device={device} line={line}/> }
  }
  <small class="muted">
    "Click a device to center it, or a cable or a circuit to record a test of it."
  </small>
}

view Chain(device: DeviceId, line: Line) {
  <section class="chain {line.name}" aria-label="{line.label} chain">
    <h3>
      <Icon name={if line == :power { icons.zap } else { icons.activity }}/>{line.label}
    </h3>
    <ol>
      if session.rig.kind(device).takes(line) {
        <Stretch device={device} line={line}/>
      } else {
        <li><Stop device={device} line={line}/></li>
      }
    </ol>
    for branches in routes.branches(session.rig, device, line) key branches.circuit {
      if branches.circuit is some(circuit) {
        <div class="onward-circuit"><Circuit at={circuit}/></div>
      } else {
        <h3 class="onward">"Out to"</h3>
      }
      <ul>
        for inlet in branches.inlets key inlet { <Hop inlet={inlet}/> }
      </ul>
    }
  </section>
}

// The part of the chain that's around the device, so that a long one leaves room for the other.
view Stretch(device: DeviceId, line: Line) {
  inlets = routes.chain(session.rig, device, line)
  position = inlets.find(Inlet { device, line }) else panic("a device is on its own chain")
  start = (position - max_hops / 2).clamp(0, max(0, inlets.size - max_hops))
  end = min(inlets.size, start + max_hops)

  if start > 0 { <More count={start} device={inlets[start - 1].device}/> }
  <li>
    if session.rig.cables.get(inlets[start]) is some(source) {
      <Stop device={source.device} line={line}/>
    } else {
      <span class="stop missing">"Not entered"</span>
    }
  </li>
  for inlet in inlets[start..end] key inlet {
    if routes.circuit_before(session.rig, inlet) is some(circuit) {
      <li><Circuit at={circuit}/></li>
    }
    <Hop inlet={inlet}/>
  }
  if end < inlets.size {
    <More count={inlets.size - end} device={inlets[end].device}/>
  }
}

view More(count: Int, device: DeviceId) {
  <li><button class="link more" on.click={session.center(device)}>"{count} more"</button></li>
}

// A cable with the socket at each of its ends, and then the device that it goes to.
view Hop(inlet: Inlet) {
  at = cable(inlet.device, inlet.line)
  state = standing(at)
  outlet = session.rig.cables.get(inlet).map(source => wording.outlet(session.rig, source)) else "?"

  <li>
    <menus.Menu
      class="plain cable {state.name}"
      aria-label="Record a test: {wording.connection(session.rig, at)}"
    >
      view label() {
        <span class="plug">{outlet}</span>
        <span class="plug">"In"</span>
        <span class="cord"></span>
        <span class="standing">{state.label}</span>
      }
      <Results at={at} if_live="Tested live at the far end" if_dead="Tested dead at the far end"/>
    </menus.Menu>
    <Stop device={inlet.device} line={inlet.line}/>
  </li>
}

view Circuit(at: Connection) {
  :circuit(number) = at.part else return
  state = standing(at)

  <menus.Menu
    class="plain circuit {state.name}"
    aria-label="Record a test: {wording.connection(session.rig, at)}"
  >
    view label() {
      <span class="plug">"Circuit {number}"</span>
      <span class="standing">{state.label}</span>
    }
    <Results at={at} if_live="Its light is lit" if_dead="Its light is dark"/>
  </menus.Menu>
}

view Results(at: Connection, if_live: Str, if_dead: Str) {
  <menus.MenuItem on.click={session.change(call => call.record(live_at(at)))}>
    {if_live}
  </menus.MenuItem>
  <menus.MenuItem on.click={session.change(call => call.record(dead_at(at)))}>
    {if_dead}
  </menus.MenuItem>
}

view Stop(device: DeviceId, line: Line) {
  <button
    class="plain stop {session.call.status(device)?.name else "unmarked"}"
    class.suspect={session.suspects.has(inside(device, line))}
    aria-pressed={session.centered == device}
    on.click={session.center(device)}
  >
    {session.rig.name(device)}
  </button>
}
