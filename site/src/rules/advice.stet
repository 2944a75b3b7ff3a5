// What the page tells support staff about a call.
import ./calls { Call }
import ./diagnosis { Verdict, diagnose }
import ./leads { Lead }
import ./next_test { Split, most_even, worst_case }
import ./routes { Connection, connections, exists, route }

// There are leads only if several faults are needed, and then `next_lead` is the index of the one
// that the next test narrows.
pub data Advice {
  verdict: Verdict,
  leads: List<Lead> = [],
  next: Split? = none,
  next_lead: Size? = none,
}

spec fn is_available(call: Call, connection: Connection) -> Bool {
  if connection.part == :cable and not call.has_tester { return false }
  exists(call.rig, connection) and not call.out_of_reach.has(connection)
}

pub fn advise(call: Call) -> Advice {
  claim result.verdict == diagnose(call.rig, call.findings)

  // The suggested test can be made, and is as even as any other in the rig that can.
  claim if result.verdict is :one_fault(suspects) and result.next is some(best) {
    is_available(call, best.at) and best.divides(call.rig, suspects)
  }

  claim if result.verdict is :one_fault(suspects) {
    left = if result.next is some(best) {
      worst_case(call.rig, suspects, best.at)
    } else {
      suspects.size
    }

    every other: Connection {
      if is_available(call, other) { left <= worst_case(call.rig, suspects, other) }
    }
  }

  verdict = diagnose(call.rig, call.findings)
  match verdict {
    :no_fault => Advice { verdict }
    :one_fault(suspects) => Advice {
      verdict,
      next: most_even(call.rig, suspects, tests_for(call, suspects)),
    }
    :several_faults => follow_up(call, leads.find(call.rig, call.findings))
  }
}

// Returns the available tests in the order that settles a tie: suspects first, and cables first.
fn tests_for(call: Call, suspects: [Connection]) -> List<Connection> {
  claim every it: Connection { result.has(it) == is_available(call, it) }

  reachable = connections(call.rig).filter(it => not call.out_of_reach.has(it))
  possible = reachable.filter(it => call.has_tester or it.part == :inside)
  possible.sorted_by(it => (not suspects.has(it), it.part != :cable))
}

// Narrows one lead at a time. A test that another lead's fault could spoil is no use to it.
fn follow_up(call: Call, found: [Lead]) -> Advice {
  for index, lead in found {
    if lead.suspects.size <= 1 { continue }
    others = Set.of(found.filter(other => other != lead).flat_map(other => other.suspects))
    usable = tests_for(call, lead.suspects)
      .filter(at => not route(call.rig, at).any(step => others.has(step)))
    if most_even(call.rig, lead.suspects, usable) is some(next) {
      return Advice { verdict: :several_faults, leads: found, next, next_lead: index }
    }
  }

  Advice { verdict: :several_faults, leads: found }
}

pub fn Advice.suspects(self) -> List<Connection> {
  if @verdict is :one_fault(suspects) { suspects } else { @leads.flat_map(lead => lead.suspects) }
}

// Returns the suspects that have no rivals left.
pub fn Advice.culprits(self) -> List<Connection> {
  if @verdict is :one_fault([culprit]) { return [culprit] }
  @leads.filter(lead => lead.suspects.size == 1).map(lead => lead.suspects[0])
}
