// Everything that's known about one support call.
import json { Json }
import ./devices { CircuitCount, DeviceId }
import ./findings { Finding, Reading, Status, explains, is_dead, live_at }
import ./leads { is_cleared }
import ./rig { Rig }
import ./routes { Connection, inside }

// The findings are oldest first. The caller can't test the connections in `out_of_reach`, and
// without a tester they can only look at the devices.
pub data Call {
  rig: Rig,
  findings: List<Finding> = [],
  out_of_reach: List<Connection> = [],
  has_tester: Bool = true,
}

pub Call is Json

// Adds a finding, in place of any that it corrects.
pub fn Call.record(edit self, finding: Finding) {
  claim identical(self, Call { ..old self, findings: @findings })
  claim @findings
    == if (old @findings).has(finding) {
      old @findings
    } else {
      (old @findings).filter(earlier => not looks_again(finding, earlier)) + [finding]
    }

  // Nothing about another device is lost, and nobody has to test a cable or a circuit again.
  claim every earlier in old @findings {
    earlier.device() == finding.device() or @findings.has(earlier)
  }

  claim every earlier in old @findings {
    if earlier is :tested(first) and first.at.part != :inside and not @findings.has(earlier) {
      finding == :tested(Reading { at: first.at, is_live: not first.is_live })
    }
  }

  if @findings.has(finding) { return }
  @findings.retain(earlier => not corrects(finding, earlier))
  @findings.push(finding)
}

// Whether the newer finding tells the state of every connection that the earlier one did.
pub spec fn looks_again(newer: Finding, earlier: Finding) -> Bool {
  every connection in looked_at(earlier) { looked_at(newer).has(connection) }
}

spec fn looked_at(finding: Finding) -> [Connection] {
  match finding {
    :mark(device, _) => [inside(device, :power), inside(device, :control)]
    :tested(reading) => [reading.at]
  }
}

pub fn corrects(newer: Finding, earlier: Finding) -> Bool {
  claim result == looks_again(newer, earlier)

  match (newer, earlier) {
    (:mark(device, _), :mark(other, _)) => device == other
    // The inside of a device is tested by looking at it, which is what a mark records too.
    (:mark(device, _), :tested(reading)) =>
      reading.at.device == device and reading.at.part == :inside
    (:tested(reading), :tested(other)) => reading.at == other.at
    (:tested(_), :mark(_, _)) => false
  }
}

// Returns the call as it is once the caller has answered a question.
pub fn Call.answered(self, reading: Reading) -> Call {
  var after = copy self
  after.record(reading.as_finding(@rig))
  after
}

pub fn Call.forget(edit self, finding: Finding) {
  claim identical(self, Call { ..old self, findings: @findings })
  claim @findings == (old @findings).filter(other => other != finding)

  @findings.retain(other => other != finding)
}

// Forgets the trouble that this fault explained, since those things have to be looked at again.
// An unresponsive device has power, so that much is kept in its mark's place.
pub fn Call.mend(edit self, fault: Connection) {
  claim identical(self, Call { ..old self, findings: @findings })
  claim @findings
    == (old @findings).filter_map(finding => left_by_mending(old self, fault, finding))

  // What was found working stays, and no trouble that the fault explains does.
  claim every finding in old @findings { finding.is_trouble() or @findings.has(finding) }
  claim every finding in @findings {
    not (finding.is_trouble() and explains(@rig, [fault], finding))
  }

  // Whatever was found live is still known to be, and nothing else is taken to be.
  claim every it: Connection {
    is_cleared(@rig, @findings, it) == is_cleared(@rig, old @findings, it)
  }

  @findings = @findings.filter_map(finding => {
    if not (finding.evidence(@rig).blamed?.has(fault) else false) { return finding }
    :mark(device, :unresponsive) = finding else return none
    lit = live_at(inside(device, :power))
    if @findings.has(lit) { none } else { lit }
  })
}

// Returns what stands in a finding's place once this fault is mended.
spec fn left_by_mending(call: Call, fault: Connection, finding: Finding) -> Finding? {
  match finding {
    _ if not puts_out(call.rig, fault, finding) => finding
    :mark(device, :unresponsive) if not call.findings.has(live_at(inside(device, :power))) =>
      live_at(inside(device, :power))
    else => none
  }
}

// Whether this fault is enough to put out what the finding says is dead.
spec fn puts_out(rig: Rig, fault: Connection, finding: Finding) -> Bool {
  match finding {
    :mark(_, :working) => false
    :mark(device, :unresponsive) => is_dead(rig, [fault], inside(device, :control))
    :mark(device, :unpowered) => is_dead(rig, [fault], inside(device, :power))
    :tested(reading) => not reading.is_live and is_dead(rig, [fault], reading.at)
  }
}

pub fn Call.set_reachable(edit self, connection: Connection, is_reachable: Bool) {
  claim identical(self, Call { ..old self, out_of_reach: @out_of_reach })
  claim every it: Connection {
    @out_of_reach.has(it)
      == if it == connection { not is_reachable } else { (old @out_of_reach).has(it) }
  }

  @out_of_reach.retain(other => other != connection)
  if not is_reachable { @out_of_reach.push(connection) }
}

// Removes a device and what's known about it, and joins up its chains. All else stays.
pub fn Call.remove_device(edit self, device: DeviceId) {
  claim @rig.is_without(old @rig, device) and @has_tester == old @has_tester
  claim @findings == (old @findings).filter(finding => looked_at(finding)[0].device != device)
  claim @out_of_reach == (old @out_of_reach).filter(connection => connection.device != device)

  // Nothing that was found about another device has to be asked again.
  claim every finding in old @findings { finding.device() == device or @findings.has(finding) }

  @rig.remove(device)
  @findings.retain(finding => finding.device() != device)
  @out_of_reach.retain(connection => connection.device != device)
}

// Corrects a distro's number of circuits. What was known of the old ones goes, and all else stays.
pub fn Call.set_circuits(edit self, distro: DeviceId, count: CircuitCount) {
  require @rig.devices.get(distro)?.kind == :distro

  spec is_same = (old @rig).devices.get(distro)?.circuits == count
  claim @rig.has_circuits_changed(old @rig, distro, count) and @has_tester == old @has_tester
  claim @findings
    == (old @findings).filter(finding => is_same or not on_circuits(looked_at(finding)[0], distro))
  claim @out_of_reach == (old @out_of_reach).filter(at => is_same or not on_circuits(at, distro))

  if @rig.circuits(distro) == count { return }
  @rig.set_circuits(distro, count)
  @findings.retain(
    finding => not (finding is :tested(reading) and reading.at.is_circuit_of(distro))
  )
  @out_of_reach.retain(at => not at.is_circuit_of(distro))
}

spec fn on_circuits(at: Connection, distro: DeviceId) -> Bool {
  at.device == distro and at.part != :cable and at.part != :inside
}

pub fn Call.status(self, device: DeviceId) -> Status? {
  Status.all.first_where(status => @findings.has(:mark(device, status)))
}

// Whether a test found this connection live. It's none if there has been no test.
pub fn Call.was_live(self, connection: Connection) -> Bool? {
  for finding in @findings {
    if finding is :tested(reading) and reading.at == connection { return reading.is_live }
  }

  none
}
