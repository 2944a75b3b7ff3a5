// How a rig behaves, in the words of README.md. The diagnosis is proved against `is_dead`, which
// shares `route`, `feeds` and `exists` with the code. These claims say what it must come to without
// using any of those, so a slip in one of them can't hide. Nothing here runs.
import ./devices { DeviceId, Inlet, Line, Outlet }
import ./findings { is_dead, status_of }
import ./rig { Rig }
import ./routes { Connection, cable, circuit, feeds, inside, route }

part behavior_proofs

// These first three leave nothing open. Each connection's state follows from those before it, and a
// rig has no loop.
pub proof fn when_a_cable_is_dead(rig: Rig, broken: [Connection], device: DeviceId, line: Line) {
  spec has_dead_source = match rig.cables.get(Inlet { device, line }) {
    // An input with no cable entered has a feed of its own.
    none => false
    // A lamp passes on whatever comes to it.
    some(from) if rig.devices.get(from.device)?.kind == :lamp =>
      is_dead(rig, broken, cable(from.device, line))
    some(from) if rig.devices[from.device].circuits > 1 => any number in 1..=12 {
      is_on_circuit(rig, from, number) and is_dead(rig, broken, circuit(from.device, number))
    }
    some(from) => is_dead(rig, broken, inside(from.device, line))
  }

  claim is_dead(rig, broken, cable(device, line))
    == (broken.has(cable(device, line)) or has_dead_source)

  dead_by_feeds(rig, broken, cable(device, line))
}

// Circuits share the twelve sockets evenly, in order.
spec fn is_on_circuit(rig: Rig, socket: Outlet, number: Int) -> Bool {
  count = rig.devices.get(socket.device)?.circuits else return false
  count > 1 and 12 * (number - 1) < socket.number * count <= 12 * number
}

pub proof fn when_a_circuit_is_dead(rig: Rig, broken: [Connection], distro: DeviceId, number: Int) {
  require rig.devices.get(distro) is some(it) and it.circuits > 1 and 1 <= number <= it.circuits
  claim is_dead(rig, broken, circuit(distro, number))
    == (broken.has(circuit(distro, number)) or is_dead(rig, broken, inside(distro, :power)))

  dead_by_feeds(rig, broken, circuit(distro, number))
}

pub proof fn when_a_device_is_dead(rig: Rig, broken: [Connection], device: DeviceId) {
  require rig.devices.has(device)

  spec power = inside(device, :power)
  spec control = inside(device, :control)
  spec is_dark = broken.has(power) or is_dead(rig, broken, cable(device, :power))
  spec is_deaf = broken.has(control) or is_dead(rig, broken, cable(device, :control))
  claim match rig.devices[device].kind {
    :mains => is_dead(rig, broken, power) == broken.has(power)
    :desk => is_dead(rig, broken, control) == broken.has(control)
    :distro => is_dead(rig, broken, power) == is_dark
    :lamp | :splitter => is_dead(rig, broken, power) == is_dark
      and is_dead(rig, broken, control) == (is_dark or is_deaf)
  }

  dead_by_feeds(rig, broken, power)
  dead_by_feeds(rig, broken, control)
}

// Whatever puts out a connection puts out all that depends on it.
pub proof fn a_fault_reaches_all_after_it(rig: Rig, middle: Connection, end: Connection) {
  claim if is_dead(rig, [middle], end) {
    every fault in route(rig, middle) { route(rig, end).has(fault) }
  }

  if is_dead(rig, [middle], end) {
    holds_along_route(rig, middle, it => route(rig, end).has(it))
  }
}

// Nobody is sent along the control chain to find out why a lamp has no power.
pub proof fn control_faults_cut_no_power(rig: Rig, broken: [Connection], device: DeviceId) {
  require every fault in broken { fault.line == :control }
  claim status_of(rig, broken, device) != :unpowered

  holds_along_route(rig, inside(device, :power), step => step.line == :power)
}

// A lamp's blown fuse, or its own receiver, never silences the next lamp or anything else. Nor does
// its power cable, while its Link is empty.
pub proof fn a_lamp_fault_spreads_only_by_thru_or_link(
  rig: Rig,
  fault: Connection,
  other: Connection,
) {
  require rig.devices.get(fault.device)?.kind == :lamp and fault != cable(fault.device, :control)
  require fault != cable(fault.device, :power)
    or every to, from in rig.cables { to.line != :power or from.device != fault.device }
  require other.device != fault.device
  claim not is_dead(rig, [fault], other)

  holds_along_route(
    rig,
    other,
    step => step.device != fault.device or (step.part == :cable and step != fault),
  )
}

// A circuit's breaker cuts power only to what that circuit feeds, directly or onward.
pub proof fn a_breaker_cuts_only_what_it_feeds(
  rig: Rig,
  distro: DeviceId,
  number: Int,
  other: Connection,
) {
  spec breaker = circuit(distro, number)

  require other.line == :power and other != breaker

  claim if is_dead(rig, [breaker], other) { is_fed_by(rig, other.device, distro, number) }

  if not is_fed_by(rig, other.device, distro, number) {
    holds_along_route(
      rig,
      other,
      step => step.line == :power
        and step != breaker
        and not is_fed_by(rig, step.device, distro, number),
    )
  }
}

spec fn is_fed_by(rig: Rig, device: DeviceId, distro: DeviceId, number: Int) -> Bool {
  any to, from in rig.cables {
    from.device == distro
      and is_on_circuit(rig, from, number)
      and rig.hangs_from(Inlet { device, line: :power }, to)
  }
}

// The fuse of a lamp or a splitter puts out nothing else that its receiver wouldn't.
pub proof fn a_fuse_feeds_only_its_receiver(rig: Rig, device: DeviceId, other: Connection) {
  spec fuse = inside(device, :power)
  claim if rig.devices.get(device)?.kind is some(:lamp | :splitter)
      and is_dead(rig, [fuse], other) {
    other == fuse or is_dead(rig, [inside(device, :control)], other)
  }

  if rig.devices.get(device)?.kind is some(:lamp | :splitter)
      and other != fuse
      and not is_dead(rig, [inside(device, :control)], other) {
    holds_along_route(rig, other, step => step != fuse)
  }
}

// A splitter's lost power silences every chain that it feeds.
pub proof fn an_unpowered_splitter_sends_nothing(
  rig: Rig,
  broken: [Connection],
  splitter: DeviceId,
) {
  require rig.devices.get(splitter)?.kind == :splitter
  require status_of(rig, broken, splitter) == :unpowered
  claim every to, from in rig.cables {
    if from.device == splitter { status_of(rig, broken, to.device) != :working }
  } by {
    when_a_device_is_dead(rig, broken, splitter)
    when_a_cable_is_dead(rig, broken, to.device, :control)
    when_a_device_is_dead(rig, broken, to.device)
  }
}

// No cable puts power into a control socket, or runs into a desk or the mains.
pub proof fn power_and_control_are_cabled_apart(rig: Rig) {
  claim every to, from in rig.cables {
    (source, target) = (rig.devices[from.device].kind, rig.devices[to.device].kind)
    (is_thru, is_link) =
      (source == :lamp and from.number == 1, source == :lamp and from.number == 2)
    match to.line {
      :power => (source is :mains | :distro or is_link) and target is :distro | :splitter | :lamp
      :control => (source is :desk | :splitter or is_thru) and target is :splitter | :lamp
    }
  }
}
