// Everything that's known about one support call.
import json { Json }
import ./devices { DeviceId }
import ./findings { Finding, Status }
import ./rig { Rig }
import ./routes { Connection }

// The findings are oldest first. The caller can't test the connections in `out_of_reach`, and
// without a tester they can only look at the devices.
pub data Call {
  rig: Rig,
  findings: List<Finding> = [],
  out_of_reach: List<Connection> = [],
  has_tester: Bool = true,
}

pub Call is Json

// Adds a finding, in place of any that it corrects.
pub fn Call.record(edit self, finding: Finding) {
  claim @findings.has(finding)
  claim every earlier in old @findings {
    earlier.device() == finding.device() or @findings.has(earlier)
  }

  if @findings.has(finding) { return }
  @findings.retain(earlier => not corrects(finding, earlier))
  @findings.push(finding)
}

fn corrects(newer: Finding, earlier: Finding) -> Bool {
  match (newer, earlier) {
    (:mark(device, _), :mark(other, _)) => device == other
    // The inside of a device is tested by looking at it, which is what a mark records too.
    (:mark(device, _), :tested(reading)) =>
      reading.at.device == device and reading.at.part == :inside
    (:tested(reading), :tested(other)) => reading.at == other.at
    (:tested(_), :mark(_, _)) => false
  }
}

pub fn Call.forget(edit self, finding: Finding) { @findings.retain(other => other != finding) }

// Forgets the trouble that this fault explained, since those things have to be looked at again.
pub fn Call.mend(edit self, fault: Connection) {
  @findings =
    @findings.filter(finding => not (finding.evidence(@rig).blamed?.has(fault) else false))
}

pub fn Call.set_reachable(edit self, connection: Connection, is_reachable: Bool) {
  @out_of_reach.retain(other => other != connection)
  if not is_reachable { @out_of_reach.push(connection) }
}

pub fn Call.remove_device(edit self, device: DeviceId) {
  @rig.remove(device)
  @findings.retain(finding => finding.device() != device)
  @out_of_reach.retain(connection => connection.device != device)
}

pub fn Call.status(self, device: DeviceId) -> Status? {
  Status.all.first_where(status => @findings.has(:mark(device, status)))
}

// Whether a test found this connection live. It's none if there has been no test.
pub fn Call.was_live(self, connection: Connection) -> Bool? {
  for finding in @findings {
    if finding is :tested(reading) and reading.at == connection { return reading.is_live }
  }

  none
}
