import ./findings { dead_at, live_at }
import ./routes { cable, circuit, inside }
import ./small_rig { a, b, c, d, distro }

fn call_with(found: [Finding]) -> Call {
  var call = Call { rig: small_rig.build() }
  for finding in found { call.record(finding) }
  call
}

test "a second look at the same thing replaces the first" {
  incoming = cable(a, :control)
  call = call_with([
    :mark(a, :unpowered),
    dead_at(incoming),
    dead_at(inside(a, :power)),
    live_at(incoming),
    :mark(a, :working),
  ])
  expect call.findings == [live_at(incoming), :mark(a, :working)]
  expect call.status(a) == :working and call.status(b) is none
  expect call.was_live(incoming) == true and call.was_live(cable(a, :power)) is none
}

test "mending a fault forgets only the trouble that it caused" {
  var call = call_with([:mark(a, :working), :mark(c, :unresponsive), :mark(d, :unpowered)])
  call.mend(cable(b, :control))
  expect call.findings == [:mark(a, :working), live_at(inside(c, :power)), :mark(d, :unpowered)]
}

test "if a lamp's display is already known to be lit, mending just takes its mark off" {
  rest: List<Finding> = [:mark(a, :working), live_at(inside(c, :power))]
  var call = call_with([Finding.mark(c, :unresponsive)] + rest)
  call.mend(cable(b, :control))
  expect call.findings == rest
}

test "a removed device takes its findings with it" {
  var call = call_with([:mark(a, :working), :mark(b, :unpowered), dead_at(cable(b, :power))])
  call.set_reachable(cable(b, :control), false)
  call.remove_device(b)
  expect call.findings == [:mark(a, :working)] and call.out_of_reach.is_empty()
}

test "marking a lamp keeps the tests of its cables, and testing it keeps its mark" {
  found: List<Finding> = [
    live_at(cable(a, :power)),
    dead_at(cable(a, :control)),
    :mark(a, :unresponsive),
    live_at(inside(a, :power)),
  ]
  expect call_with(found).findings == found
}

test "mending the mains forgets all that it fed, through the splitter too" {
  var call = call_with([
    :mark(a, :unpowered),
    :mark(b, :unresponsive),
    dead_at(inside(small_rig.desk, :control)),
  ])
  call.mend(inside(small_rig.mains, :power))
  expect call.findings == [live_at(inside(b, :power)), dead_at(inside(small_rig.desk, :control))]
}

test "a new number of circuits forgets the tests of that distro's circuits, and nothing else" {
  var call = call_with([:mark(a, :unpowered), live_at(inside(distro, :power))])
  other = call.rig.add(:distro, "Other")
  for id in [other, distro] {
    call.set_circuits(id, 4)
    call.record(dead_at(circuit(id, 1)))
    for at in [cable(id, :power), circuit(id, 2)] { call.set_reachable(at, false) }
  }

  before = copy call
  call.set_circuits(distro, 4)
  expect call == before
  call.set_circuits(distro, each(1, 2, 12))
  expect call.findings == before.findings[..3] and call.out_of_reach == before.out_of_reach[..3]
  expect call.rig.cables == before.rig.cables and call.rig.circuits(other) == 4
}
