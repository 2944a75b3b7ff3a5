import ./findings { dead_at, live_at }
import ./routes { cable, inside }
import ./small_rig { a, b, c, d }

fn call_with(found: [Finding]) -> Call {
  var call = Call { rig: small_rig.build() }
  for finding in found { call.record(finding) }
  call
}

test "a second look at the same thing replaces the first" {
  lead = cable(a, :control)
  call = call_with([
    :mark(a, :unpowered),
    dead_at(lead),
    dead_at(inside(a, :power)),
    live_at(lead),
    :mark(a, :working),
  ])
  expect call.findings == [live_at(lead), :mark(a, :working)]
  expect call.status(a) == :working and call.status(b) is none
  expect call.was_live(lead) == true and call.was_live(cable(a, :power)) is none
}

test "mending a fault forgets only the trouble that it caused" {
  var call = call_with([:mark(a, :working), :mark(c, :unresponsive), :mark(d, :unpowered)])
  call.mend(cable(b, :control))
  expect call.findings == [:mark(a, :working), :mark(d, :unpowered)]
}

test "a removed device takes its findings with it" {
  var call = call_with([:mark(a, :working), :mark(b, :unpowered), dead_at(cable(b, :power))])
  call.set_reachable(cable(b, :control), false)
  call.remove_device(b)
  expect call.findings == [:mark(a, :working)] and call.out_of_reach.is_empty()
}

test "marking a lamp keeps the tests of its cables, and testing it keeps its mark" {
  found: List<Finding> = [
    live_at(cable(a, :power)),
    dead_at(cable(a, :control)),
    :mark(a, :unresponsive),
    live_at(inside(a, :power)),
  ]
  expect call_with(found).findings == found
}

test "mending the mains forgets all that it fed, through the splitter too" {
  var call = call_with([
    :mark(a, :unpowered),
    :mark(b, :unresponsive),
    dead_at(inside(small_rig.desk, :control)),
  ])
  call.mend(inside(small_rig.mains, :power))
  expect call.findings == [dead_at(inside(small_rig.desk, :control))]
}
