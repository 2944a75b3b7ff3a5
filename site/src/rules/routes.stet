// How power and control travel through a rig, and so what goes dead when something breaks.
import ./devices { DeviceId, Inlet, Kind, Line, Outlet }
import ./loops { above }
import ./rig { Rig, cables_lead_down }

// `cable` is the one that comes to a device, with both its plugs. `inside` is what's behind the
// socket, such as a fuse or a receiver. `circuit` is the breaker of one of a distro's circuits.
pub type Part = cable | inside | circuit(number: Int)

// A place that can break, and that can be tested.
pub data Connection { device: DeviceId, line: Line, part: Part }

pub fn cable(device: DeviceId, line: Line) -> Connection {
  Connection { device, line, part: :cable }
}

pub fn inside(device: DeviceId, line: Line) -> Connection {
  Connection { device, line, part: :inside }
}

pub fn circuit(device: DeviceId, number: Int) -> Connection {
  Connection { device, line: :power, part: :circuit(number) }
}

// Returns a device's circuits, in order. It has none unless it's a distro with more than one.
pub fn circuits(rig: Rig, device: DeviceId) -> List<Connection> {
  claim every it: Connection {
    result.has(it) == (it.is_circuit_of(device) and exists(rig, it))
  }

  claim result.all_distinct(it => it)

  count = rig.circuits(device)
  if count == 1 { [] } else { List.filled_by(count, index => circuit(device, index + 1)) }
}

// Returns the circuit that an outlet is on.
fn circuit_behind(rig: Rig, outlet: Outlet) -> Connection? {
  circuit(outlet.device, try rig.circuit_of(outlet))
}

// Returns the circuit that an inlet's cable is plugged into.
pub fn circuit_before(rig: Rig, inlet: Inlet) -> Connection? {
  circuit_behind(rig, try rig.cables.get(inlet))
}

pub fn Connection.is_circuit_of(self, distro: DeviceId) -> Bool {
  @device == distro and @part is :circuit(_)
}

pub fn Connection.inlet(self) -> Inlet { Inlet { device: @device, line: @line } }

// An inlet counts as having a cable even if nobody has entered where that comes from, so a rig
// can be traced while it's only partly known.
pub fn exists(rig: Rig, connection: Connection) -> Bool {
  claim result == match rig.devices.get(connection.device)?.kind {
    none => false
    some(kind) if connection.part is :circuit(number) => kind == :distro
      and connection.line == :power
      and rig.circuits(connection.device) > 1
      and 1 <= number <= rig.circuits(connection.device)
    some(:lamp | :splitter) => true
    some(:distro) => connection.line == :power
    some(:desk) => connection.line == :control and connection.part == :inside
    some(:mains) => connection.line == :power and connection.part == :inside
  }

  device = rig.devices.get(connection.device) else return false
  if connection.part is :circuit(number) {
    return connection.line == :power and device.has_circuit(number)
  }

  is_source = connection.part == :inside and device.kind.gives(connection.line)
  is_source or device.kind.takes(connection.line)
}

pub fn connections(rig: Rig) -> List<Connection> {
  claim every connection: Connection { result.has(connection) == exists(rig, connection) }
  claim every j in 0..result.size {
    every i in 0..j { result[i] != result[j] }
  }

  var found = List<Connection>()
  for id, _ in rig.devices {
    invariant every it: Connection {
      found.has(it) == (exists(rig, it) and not _rest.has(it.device))
    }

    for connection in [
      cable(id, :power),
      inside(id, :power),
      cable(id, :control),
      inside(id, :control),
    ] {
      if exists(rig, connection) { found.push(connection) }
    }

    found += circuits(rig, id)
  }

  found
}

// Returns the connections just before this one, which all have to be live for it to be.
pub fn feeds(rig: Rig, connection: Connection) -> List<Connection> {
  claim never panics
  claim result.size <= 2 and every feed in result { exists(rig, feed) }

  Connection { device, line, part } = connection
  if part is :circuit(_) {
    return if exists(rig, connection) { [inside(device, :power)] } else { [] }
  }

  if part == :inside {
    // A device can't act on a control signal unless it has power.
    needs: List<Connection> = match line {
      :control => [cable(device, :control), inside(device, :power)]
      :power => [cable(device, :power)]
    }

    return needs.filter(need => exists(rig, need))
  }

  outlet = rig.cables.get(connection.inlet()) else return []

  // A lamp's Thru and its Link are wired straight to its inputs, so they work even when it's dead.
  if rig.kind(outlet.device) == :lamp {
    [cable(outlet.device, line)]
  } else {
    [circuit_behind(rig, outlet) else inside(outlet.device, line)]
  }
}

// Returns `end` and everything that it depends on, nearest first. It's dead if any of them is
// broken.
pub fn route(rig: Rig, end: Connection) -> List<Connection> {
  claim terminates
  claim never panics
  claim result.first() == end and result.all_distinct(step => step)
  claim every step in result { step == end or exists(rig, step) }

  // Nothing that feeds the route is left out, and nothing else is let in.
  claim every step in result {
    every feed in feeds(rig, step) { result.has(feed) }
  }

  claim every i in 1..result.size {
    any j in 0..i { feeds(rig, result[j]).has(result[i]) }
  }

  var found: List<Connection> = [end]
  var next = 0
  while next < found.size {
    invariant found.all_distinct(step => step)

    // No connection is found twice, so they run out.
    decreases 16 * rig.devices.size + 1 - next

    proof sixteen_to_a_device(rig, end, found)
    for feed in feeds(rig, found[next]) {
      if not found.has(feed) { found.push(feed) }
    }

    next += 1
  }

  found
}

proof fn sixteen_to_a_device(rig: Rig, end: Connection, found: [Connection]) {
  require found.all_distinct(step => step)
  require every step in found { step == end or exists(rig, step) }
  claim found.size <= 16 * rig.devices.size + 1

  ids = rig.devices.keys()
  cables = ids.map(id => cable(id, :power)) + ids.map(id => cable(id, :control))
  insides = ids.map(id => inside(id, :power)) + ids.map(id => inside(id, :control))
  breakers = range_list(0, 12 * ids.size).map(i => circuit(ids[i / 12], i % 12 + 1))
  prove every step in found {
    step == end or step.part is not :circuit(_) or breakers.has(step)
  } by {
    if step != end and step.part is :circuit(number) and ids.find(step.device) is some(index) {
      prove breakers[12 * index + number - 1] == step
    }
  }

  pigeonhole(found, step => step, [end] + cables + insides + breakers)
}

// Returns the inlets of the chain that a device is on, from the source down. Past the device it
// goes on for as long as there's just one way to go, which is from lamp to lamp.
pub fn chain(rig: Rig, device: DeviceId, line: Line) -> List<Inlet> {
  spec own = Inlet { device, line }
  claim terminates
  claim result.has(own) and result.all_distinct(inlet => inlet)
  claim is_cabled(rig, result)

  // It starts at a desk, the mains or a cable that nobody has entered.
  claim if rig.cables.get(result[0]) is some(source) { rig.kind(source.device) is :desk | :mains }

  // Past the device it goes only through lamps, and it doesn't stop at one that feeds anything.
  claim every i in 1..result.size {
    rig.depth(result[i]) <= rig.depth(own) or rig.kind(result[i - 1].device) == :lamp
  }

  claim onward(rig, result[result.size - 1]) is none

  proof cables_lead_down(rig)
  var last = Inlet { device, line }
  var inlets = way_to(rig, last)
  while onward(rig, last) is some(next) {
    invariant inlets.last() == last and last.line == line and inlets.has(own)
    invariant inlet_before(rig, inlets[0]) is none
    invariant is_cabled(rig, inlets) and inlets.all_distinct(inlet => inlet)
    invariant every inlet in inlets { rig.depth(inlet) <= rig.depth(last) }
    invariant every i in 1..inlets.size {
      rig.depth(inlets[i]) <= rig.depth(own) or rig.kind(inlets[i - 1].device) == :lamp
    }

    decreases rig.devices.size - rig.depth(last)

    prove above(rig.cables, next) == last
    prove rig.depth(next) == rig.depth(last) + 1
    inlets.push(next)
    last = next
  }

  inlets
}

// Returns the part of a chain that ends at this inlet.
fn way_to(rig: Rig, end: Inlet) -> List<Inlet> {
  claim terminates
  claim result.last() == end and inlet_before(rig, result[0]) is none
  claim is_cabled(rig, result) and result.all_distinct(inlet => inlet)
  claim every inlet in result { rig.depth(inlet) <= rig.depth(end) }

  proof cables_lead_down(rig)
  var inlets: List<Inlet> = [end]
  while inlet_before(rig, inlets[0]) is some(before) {
    invariant every i, inlet in inlets { rig.depth(inlet) == rig.depth(end) - inlets.size + 1 + i }
    decreases rig.depth(inlets[0])

    inlets.insert(0, before)
  }

  inlets
}

// Whether each inlet holds a cable from the device before it, all on one line.
spec fn is_cabled(rig: Rig, inlets: [Inlet]) -> Bool {
  every i in 1..inlets.size {
    inlets[i].line == inlets[i - 1].line
      and rig.cables.get(inlets[i])?.device == inlets[i - 1].device
  }
}

fn inlet_before(rig: Rig, inlet: Inlet) -> Inlet? {
  before = try above(rig.cables, inlet)
  if rig.kind(before.device).takes(inlet.line) { before } else { none }
}

// Returns where a lamp passes on what comes to this inlet, by its Thru or its Link.
pub fn onward(rig: Rig, from: Inlet) -> Inlet? {
  claim every inlet: Inlet {
    (result == inlet)
      == (rig.kind(from.device) == :lamp
        and inlet.line == from.line
        and rig.cables.get(inlet)?.device == from.device)
  }

  if rig.kind(from.device) != :lamp { return none }
  rig.fed_by(Outlet { device: from.device, number: Kind.lamp.first_outlet(from.line) })
}

// Inlets that one device feeds, all on one of its circuits if it has any.
pub data Branches { circuit: Connection?, inlets: List<Inlet> }

// Returns the ways that a line goes on from a device where its chain ends, since it has several
// sockets for that line. Each circuit is listed, even if it feeds nothing.
pub fn branches(rig: Rig, device: DeviceId, line: Line) -> List<Branches> {
  if rig.kind(device).outlets_for(line) <= 1 { return [] }
  (fed, breakers) = (rig.fed_inlets(device), circuits(rig, device))
  if breakers.is_empty() {
    return if fed.is_empty() { [] } else { [Branches { circuit: none, inlets: fed }] }
  }

  breakers.map(breaker => Branches {
    circuit: breaker,
    inlets: fed.filter(inlet => circuit_before(rig, inlet) == breaker),
  })
}
