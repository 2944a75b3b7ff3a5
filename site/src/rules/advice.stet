// What the page tells support staff about a call.
import ./calls { Call }
import ./diagnosis { Verdict, diagnose }
import ./findings { Reading, dead_at, is_dead }
import ./leads { Lead }
import ./next_test { Split, most_even, worst_case }
import ./routes { Connection, connections, exists, route }

// There are leads only if several faults are needed, and then `next_lead` is the index of the one
// that the next test is for. The faults to fix are `confirmed` by a finding, or else `unconfirmed`
// because the caller can't test them.
pub data Advice {
  verdict: Verdict,
  leads: List<Lead> = [],
  next: Split? = none,
  next_lead: Size? = none,
  confirmed: List<Connection> = [],
  unconfirmed: List<Connection> = [],
}

pub spec fn is_available(call: Call, connection: Connection) -> Bool {
  if connection.part == :cable and not call.has_tester { return false }
  exists(call.rig, connection) and not call.out_of_reach.has(connection)
}

// Whether it's alone, or in a lead with no rivals.
pub spec fn is_last_suspect(advice: Advice, suspect: Connection) -> Bool {
  if advice.verdict is :one_fault(suspects) { return suspects == [suspect] }
  any lead in advice.leads { lead.suspects == [suspect] and lead.rivals.is_empty() }
}

// Whether a finding says that this very connection is dead.
pub spec fn was_found_dead(call: Call, at: Connection) -> Bool {
  call.findings.has(dead_at(at)) or match (at.part, at.line) {
    (:inside, :power) => call.findings.has(:mark(at.device, :unpowered))
    (:inside, :control) => call.findings.has(:mark(at.device, :unresponsive))
    (:cable | :circuit(_), _) => false
  }
}

spec fn awaits_confirming(call: Call, advice: Advice, at: Connection) -> Bool {
  is_last_suspect(advice, at) and not was_found_dead(call, at) and is_available(call, at)
}

// Whether a test can be made, and would come out the same whatever is broken in the other leads.
spec fn suits_lead(call: Call, leads: [Lead], index: Int, at: Connection) -> Bool {
  is_available(call, at) and every other_index, other in leads {
    other_index == index or not is_dead(call.rig, other.suspects, at)
  }
}

// The test is the most even of those that suit its lead. Only if no lead has one that would split
// its suspects are the leads confirmed, in their order.
spec fn follows_a_lead(call: Call, advice: Advice) -> Bool {
  none_can_be_split = every i in 0..advice.leads.size {
    none_beats(call, advice.leads, i, advice.leads[i].candidates().size)
  }

  best = advice.next else return advice.next_lead is none and none_can_be_split
  index = advice.next_lead else return false
  lead = advice.leads.get(index) else return false
  if best.is_confirming() {
    return none_can_be_split and lead.last_suspect() == best.at and every i in 0..index {
      if advice.leads[i].last_suspect() is some(earlier) {
        not awaits_confirming(call, advice, earlier)
      }
    }
  }

  left = worst_case(call.rig, lead.candidates(), best.at)
  suits_lead(call, advice.leads, index, best.at)
    and best.divides(call.rig, lead.candidates())
    and left < lead.candidates().size
    and none_beats(call, advice.leads, index, left)
}

// Whether each test that suits a lead could leave at least this many of its suspects.
spec fn none_beats(call: Call, leads: [Lead], index: Int, left: Int) -> Bool {
  require 0 <= index < leads.size

  every at: Connection {
    if suits_lead(call, leads, index, at) {
      left <= worst_case(call.rig, leads[index].candidates(), at)
    }
  }
}

pub fn advise(call: Call) -> Advice {
  claim result.verdict == diagnose(call.rig, call.findings)

  // The suggested test can be made, and is as even as any other in the rig that can.
  claim if result.verdict is :one_fault(suspects) and result.next is some(best) {
    is_available(call, best.at) and best.divides(call.rig, suspects)
  }

  claim if result.verdict is :one_fault(suspects) {
    left = if result.next is some(best) {
      worst_case(call.rig, suspects, best.at)
    } else {
      suspects.size
    }

    every other: Connection {
      if is_available(call, other) { left <= worst_case(call.rig, suspects, other) }
    }
  }

  // Either answer rules something out, unless the test is to confirm a last suspect.
  claim if result.next is some(best) {
    best.if_dead.size > 0 and (best.if_live.size > 0 or awaits_confirming(call, result, best.at))
  }

  // Only a last suspect is named, and each is named or else there's still a question to ask.
  claim every it: Connection {
    result.confirmed.has(it) == (is_last_suspect(result, it) and was_found_dead(call, it))
  }

  claim every it: Connection {
    result.unconfirmed.has(it)
      == (is_last_suspect(result, it)
        and not was_found_dead(call, it)
        and not is_available(call, it))
  }

  claim if result.next is none {
    every it: Connection { not awaits_confirming(call, result, it) }
  }

  // There's no test until something is wrong, and with several faults it's for one lead.
  claim if result.verdict is :no_fault { result.next is none }
  claim if result.verdict is :several_faults {
    result.leads == leads.find(call.rig, call.findings) and follows_a_lead(call, result)
  } else {
    result.leads.is_empty() and result.next_lead is none
  }

  verdict = diagnose(call.rig, call.findings)
  narrowed = match verdict {
    :no_fault => Advice { verdict }
    :one_fault(suspects) => Advice {
      verdict,
      next: most_even(call.rig, suspects, tests_for(call, suspects)),
    }
    :several_faults => follow_up(call, leads.find(call.rig, call.findings))
  }

  conclude(call, narrowed)
}

// Names each last suspect that needs no test or can have none. The others are tested one at a time,
// once there's nothing left to split.
fn conclude(call: Call, take advice: Advice) -> Advice {
  last = advice.last_suspects()
  found_dead = call.findings.filter_map(finding => finding.found_dead())
  prove every it: Connection { found_dead.has(it) == was_found_dead(call, it) }
  doubtful = last.filter(it => not found_dead.has(it))
  advice.confirmed = last.filter(it => found_dead.has(it))
  advice.unconfirmed = doubtful.filter(it => not can_test(call, it))
  waiting = doubtful.filter(it => can_test(call, it))
  prove every it: Connection { waiting.has(it) == awaits_confirming(call, advice, it) }
  if advice.next is not none or waiting.is_empty() { return advice }

  // While one fault is enough there are no leads, and just one suspect is waiting.
  advice.next_lead = first_waiting(advice.leads, waiting)
  at = if advice.next_lead is some(index) { advice.leads[index].suspects[0] } else { waiting[0] }
  advice.next = Split { at, if_dead: [at], if_live: [] }
  advice
}

fn first_waiting(leads: [Lead], waiting: [Connection]) -> Size? {
  claim every i in 0..(result else leads.size) {
    if leads[i].last_suspect() is some(it) { not waiting.has(it) }
  }

  leads.find_where(lead => lead.last_suspect() is some(it) and waiting.has(it))
}

fn Advice.last_suspects(self) -> List<Connection> {
  claim every it: Connection { result.has(it) == is_last_suspect(self, it) }

  if @verdict is :one_fault(suspects) {
    return if suspects.size == 1 { suspects } else { [] }
  }

  @leads.filter_map(lead => lead.last_suspect())
}

fn can_test(call: Call, at: Connection) -> Bool {
  has_means = call.has_tester or at.part != :cable
  has_means and exists(call.rig, at) and not call.out_of_reach.has(at)
}

// Returns the available tests in the order that settles a tie: suspects first, and cables first.
fn tests_for(call: Call, suspects: [Connection]) -> List<Connection> {
  claim every it: Connection { result.has(it) == is_available(call, it) }

  possible = connections(call.rig).filter(it => can_test(call, it))
  possible.sorted_by(it => (not suspects.has(it), it.part != :cable))
}

// Narrows one lead at a time. A test that another lead's fault could spoil is no use to it.
fn follow_up(call: Call, leads: [Lead]) -> Advice {
  claim result.verdict == :several_faults and result.leads == leads
  claim follows_a_lead(call, result)
  claim if result.next is some(best) { best.if_dead.size > 0 and best.if_live.size > 0 }

  for index, lead in leads {
    // A lead is passed over only if no test would narrow it.
    invariant every passed in 0..index {
      none_beats(call, leads, passed, leads[passed].candidates().size)
    }

    if lead.candidates().size <= 1 { continue }
    usable = tests_for_lead(call, leads, index)
    if most_even(call.rig, lead.candidates(), usable) is some(next) {
      return Advice { verdict: :several_faults, leads: leads, next, next_lead: index }
    }
  }

  Advice { verdict: :several_faults, leads: leads }
}

fn tests_for_lead(call: Call, leads: [Lead], index: Size) -> List<Connection> {
  require index < leads.size
  claim every at: Connection { result.has(at) == suits_lead(call, leads, index, at) }

  var others = Set<Connection>()
  for other_index, other in leads {
    invariant every it: Connection {
      others.has(it)
        == any done in 0..other_index { done != index and leads[done].suspects.has(it) }
    }

    if other_index == index { continue }
    for suspect in other.suspects { others.add(suspect) }
  }

  tests_for(call, leads[index].candidates())
    .filter(at => not route(call.rig, at).any(step => others.has(step)))
}

// Returns the suspects for an answer's button to count. It's none if the answer would regroup the
// leads, so that those aren't what is left. That can happen when a symptom could be from two leads.
pub fn Advice.counted(self, call: Call, is_live: Bool) -> List<Connection>? {
  claim if result is not none or @verdict is :one_fault(_) { result == @next?.left_by(is_live) }
  claim if @verdict is :several_faults and @next is some(asked) and result is some(kept) {
    any lead in leads_after(call, Reading { at: asked.at, is_live }) {
      every it: Connection { lead.candidates().has(it) == kept.has(it) }
    }
  }

  next = try @next
  left = next.left_by(is_live)
  if @verdict is not :several_faults { return left }
  for lead in leads_after(call, Reading { at: next.at, is_live }) {
    listed = lead.candidates()
    if left.all(it => listed.has(it)) and listed.all(it => left.has(it)) { return left }
  }

  none
}

fn leads_after(call: Call, reading: Reading) -> List<Lead> {
  leads.find(call.rig, call.answered(reading).findings)
}

pub fn Advice.suspects(self) -> List<Connection> {
  if @verdict is :one_fault(suspects) {
    suspects
  } else {
    @leads.flat_map(lead => lead.candidates())
  }
}

// Returns the faults that are named, for someone to fix.
pub fn Advice.culprits(self) -> List<Connection> {
  claim every it: Connection {
    result.has(it) == (@confirmed.has(it) or @unconfirmed.has(it))
  }

  @confirmed + @unconfirmed
}
