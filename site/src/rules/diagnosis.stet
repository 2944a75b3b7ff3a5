// Narrows a call's findings down to suspects.
import ./findings { Finding, explains }
import ./rig { Rig }
import ./routes { Connection, connections, exists }

// With `one_fault`, any one of the suspects would explain everything.
pub type Verdict = no_fault | one_fault(suspects: List<Connection>) | several_faults

pub spec fn explains_all(rig: Rig, fault: Connection, findings: [Finding]) -> Bool {
  exists(rig, fault) and every finding in findings { explains(rig, [fault], finding) }
}

pub fn diagnose(rig: Rig, findings: [Finding]) -> Verdict {
  claim (result is :no_fault) == every finding in findings { explains(rig, [], finding) }

  // Each suspect explains every finding, and nothing that does is left off the list.
  claim if result is :one_fault(suspects) {
    suspects.size > 0
      and every fault: Connection { suspects.has(fault) == explains_all(rig, fault, findings) }
  }

  // None is listed twice, since the headline and the evenness of a test both count them.
  claim if result is :one_fault(suspects) { suspects.all_distinct(suspect => suspect) }

  // Nobody is sent looking for several faults when there could be just one.
  claim if result is :several_faults {
    every fault: Connection { not explains_all(rig, fault, findings) }
  }

  if not findings.any(finding => finding.is_trouble()) { return :no_fault }
  left = narrow(rig, findings)
  if left.is_empty() { :several_faults } else { :one_fault(left) }
}

fn narrow(rig: Rig, findings: [Finding]) -> List<Connection> {
  claim every fault: Connection { result.has(fault) == explains_all(rig, fault, findings) }
  claim result.all_distinct(suspect => suspect)

  var suspects = connections(rig)
  for done, finding in findings {
    invariant every fault: Connection {
      suspects.has(fault) == explains_all(rig, fault, findings[..done])
    }

    evidence = finding.evidence(rig)
    suspects.retain(suspect => evidence.allows(suspect))
  }

  suspects
}
