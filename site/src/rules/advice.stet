// What the page tells support staff about a call.
import ./calls { Call }
import ./diagnosis { Verdict, diagnose }
import ./findings { Reading, dead_at, is_dead }
import ./leads { Lead }
import ./next_test { Question, Split, most_even, worst_case }
import ./routes { Connection, connections, exists, route }

// There are leads only if several faults are needed. `named` has the faults for someone to fix.
pub data Advice {
  verdict: Verdict,
  leads: List<Lead>,
  named: Map<Connection, Certainty>,
  next: Next,
}

// A named fault is `confirmed` by a finding, or else `unconfirmed` because the caller can't test
// it.
pub type Certainty = confirmed | unconfirmed

pub type Next =
  // With several faults, `lead` is the index of the one that the question is for.
  | ask(question: Question, lead: Size?)
  | stuck(Impasse)
  // There's no suspect, or each one is a confirmed fault.
  | nothing_to_ask

// Why there's no question, though some suspect is still in doubt.
pub type Impasse =
  // Every suspect is named, but not all are confirmed.
  | cannot_confirm
  // One fault is enough, and no available test tells its suspects apart.
  | no_test_would_help
  // A test that another lead's fault could spoil isn't asked, though it might help.
  | no_test_is_sure

// Returns the connection that the question is about, if there is one.
pub fn Advice.asked(self) -> Connection? {
  if @next is :ask(question, _) { question.at() } else { none }
}

pub spec fn is_available(call: Call, connection: Connection) -> Bool {
  if connection.part == :cable and not call.has_tester { return false }
  exists(call.rig, connection) and not call.out_of_reach.has(connection)
}

// Whether it's alone, or in a lead with no rivals.
pub spec fn is_last_suspect(advice: Advice, suspect: Connection) -> Bool {
  if advice.verdict is :one_fault(suspects) { return suspects == [suspect] }
  any lead in advice.leads { lead.suspects == [suspect] and lead.rivals.is_empty() }
}

// Whether a finding says that this very connection is dead.
pub spec fn was_found_dead(call: Call, at: Connection) -> Bool {
  call.findings.has(dead_at(at)) or match (at.part, at.line) {
    (:inside, :power) => call.findings.has(:mark(at.device, :unpowered))
    (:inside, :control) => call.findings.has(:mark(at.device, :unresponsive))
    (:cable | :circuit(_), _) => false
  }
}

spec fn awaits_confirming(call: Call, advice: Advice, at: Connection) -> Bool {
  is_last_suspect(advice, at) and not was_found_dead(call, at) and is_available(call, at)
}

// Whether a test can be made, and would come out the same whatever is broken in the other leads.
spec fn suits_lead(call: Call, leads: [Lead], index: Int, at: Connection) -> Bool {
  is_available(call, at) and every other_index, other in leads {
    other_index == index or not is_dead(call.rig, other.suspects, at)
  }
}

// The test is the most even of those that suit its lead. Only if no lead has one that would split
// its suspects are the leads confirmed, in their order.
spec fn follows_a_lead(call: Call, advice: Advice) -> Bool {
  none_can_be_split = every i in 0..advice.leads.size {
    none_beats(call, advice.leads, i, advice.leads[i].candidates().size)
  }

  :ask(question, some(index)) = advice.next else return advice.asked() is none and none_can_be_split
  lead = advice.leads.get(index) else return false
  match question {
    :confirm(at) => none_can_be_split and lead.last_suspect() == at and every i in 0..index {
      if advice.leads[i].last_suspect() is some(earlier) {
        not awaits_confirming(call, advice, earlier)
      }
    }
    :split(best) => is_best_for_lead(call, advice.leads, index, best)
  }
}

spec fn is_best_for_lead(call: Call, leads: [Lead], index: Int, best: Split) -> Bool {
  lead = leads.get(index) else return false
  left = worst_case(call.rig, lead.candidates(), best.at)
  suits_lead(call, leads, index, best.at)
    and best.divides(call.rig, lead.candidates())
    and left < lead.candidates().size
    and none_beats(call, leads, index, left)
}

// Whether each test that suits a lead could leave at least this many of its suspects.
spec fn none_beats(call: Call, leads: [Lead], index: Int, left: Int) -> Bool {
  require 0 <= index < leads.size

  every at: Connection {
    if suits_lead(call, leads, index, at) {
      left <= worst_case(call.rig, leads[index].candidates(), at)
    }
  }
}

pub fn advise(call: Call) -> Advice {
  claim result.verdict == diagnose(call.rig, call.findings)

  // The suggested test can be made, and is as even as any other in the rig that can.
  claim if result.verdict is :one_fault(suspects) and result.next is :ask(:split(best), _) {
    is_available(call, best.at) and best.divides(call.rig, suspects)
  }

  claim if result.verdict is :one_fault(suspects) {
    left = if result.asked() is some(at) {
      worst_case(call.rig, suspects, at)
    } else {
      suspects.size
    }

    every other: Connection {
      if is_available(call, other) { left <= worst_case(call.rig, suspects, other) }
    }
  }

  // Either answer rules something out, unless the test is to confirm a last suspect.
  claim if result.next is :ask(question, _) {
    match question {
      :split(best) => best.if_dead.size > 0 and best.if_live.size > 0
      :confirm(at) => awaits_confirming(call, result, at)
    }
  }

  // Only a last suspect is named, and each is named or else there's still a question to ask.
  claim every it: Connection {
    (result.named.get(it) == :confirmed)
      == (is_last_suspect(result, it) and was_found_dead(call, it))
  }

  claim every it: Connection {
    (result.named.get(it) == :unconfirmed)
      == (is_last_suspect(result, it)
        and not was_found_dead(call, it)
        and not is_available(call, it))
  }

  claim if result.asked() is none {
    every it: Connection { not awaits_confirming(call, result, it) }
  }

  // There's no test until something is wrong, and with several faults it's for one lead.
  claim if result.verdict is :no_fault { result.next is :nothing_to_ask }
  claim if result.verdict is :several_faults {
    result.leads == leads.find(call.rig, call.findings) and follows_a_lead(call, result)
  } else {
    result.leads.is_empty() and result.next is not :ask(_, some(_))
  }

  verdict = diagnose(call.rig, call.findings)
  match verdict {
    :no_fault => Advice { verdict, leads: [], named: Map(), next: :nothing_to_ask }
    :one_fault(suspects) => {
      named = name_faults(call, if suspects.size == 1 { suspects } else { [] })
      Advice { verdict, leads: [], named, next: next_for_one_fault(call, suspects, named) }
    }
    :several_faults => {
      all_leads = leads.find(call.rig, call.findings)
      named = name_faults(call, all_leads.filter_map(lead => lead.last_suspect()))
      Advice { verdict, leads: all_leads, named, next: next_for_leads(call, all_leads, named) }
    }
  }
}

// Names each last suspect that needs no test, or can have none.
fn name_faults(call: Call, last_suspects: [Connection]) -> Map<Connection, Certainty> {
  claim every it: Connection {
    result.get(it) == if last_suspects.has(it) { certainty_of(call, it) } else { none }
  }

  found_dead = call.findings.filter_map(finding => finding.found_dead())
  prove every it: Connection { found_dead.has(it) == was_found_dead(call, it) }
  var named = Map<Connection, Certainty>()
  for done, suspect in last_suspects {
    invariant every it: Connection {
      named.get(it) == if last_suspects[..done].has(it) { certainty_of(call, it) } else { none }
    }

    if found_dead.has(suspect) {
      named[suspect] = :confirmed
    } else if not can_test(call, suspect) {
      named[suspect] = :unconfirmed
    }
  }

  named
}

spec fn certainty_of(call: Call, last_suspect: Connection) -> Certainty? {
  if was_found_dead(call, last_suspect) { return :confirmed }
  if is_available(call, last_suspect) { none } else { :unconfirmed }
}

fn next_for_one_fault(
  call: Call,
  suspects: [Connection],
  named: Map<Connection, Certainty>,
) -> Next {
  if most_even(call.rig, suspects, tests_for(call, suspects)) is some(best) {
    return :ask(:split(best), none)
  }

  [last] = suspects else return :stuck(:no_test_would_help)
  if named.has(last) { once_all_are_named(named) } else { :ask(:confirm(last), none) }
}

// Last suspects are confirmed one at a time, once there's nothing left to split.
fn next_for_leads(call: Call, leads: [Lead], named: Map<Connection, Certainty>) -> Next {
  if split_a_lead(call, leads) is some((index, best)) { return :ask(:split(best), index) }
  for index, lead in leads {
    if lead.last_suspect() is some(last) and not named.has(last) {
      return :ask(:confirm(last), index)
    }
  }

  are_all_named = leads.all(lead => lead.candidates().all(it => named.has(it)))
  if are_all_named { once_all_are_named(named) } else { :stuck(:no_test_is_sure) }
}

fn once_all_are_named(named: Map<Connection, Certainty>) -> Next {
  are_confirmed = named.all((_, certainty) => certainty == :confirmed)
  if are_confirmed { :nothing_to_ask } else { :stuck(:cannot_confirm) }
}

fn can_test(call: Call, at: Connection) -> Bool {
  has_means = call.has_tester or at.part != :cable
  has_means and exists(call.rig, at) and not call.out_of_reach.has(at)
}

// Returns the available tests in the order that settles a tie: suspects first, and cables first.
fn tests_for(call: Call, suspects: [Connection]) -> List<Connection> {
  claim every it: Connection { result.has(it) == is_available(call, it) }

  possible = connections(call.rig).filter(it => can_test(call, it))
  possible.sorted_by(it => (not suspects.has(it), it.part != :cable))
}

// Returns the index of the first lead that can be split, and its test. A test that another lead's
// fault could spoil is no use to it.
fn split_a_lead(call: Call, leads: [Lead]) -> (Size, Split)? {
  claim match result {
    some((index, best)) =>
      is_best_for_lead(call, leads, index, best) and best.if_dead.size > 0 and best.if_live.size > 0
    none => every i in 0..leads.size { none_beats(call, leads, i, leads[i].candidates().size) }
  }

  for index, lead in leads {
    // A lead is passed over only if no test would narrow it.
    invariant every passed in 0..index {
      none_beats(call, leads, passed, leads[passed].candidates().size)
    }

    if lead.candidates().size <= 1 { continue }
    usable = tests_for_lead(call, leads, index)
    if most_even(call.rig, lead.candidates(), usable) is some(best) { return (index, best) }
  }

  none
}

fn tests_for_lead(call: Call, leads: [Lead], index: Size) -> List<Connection> {
  require index < leads.size
  claim every at: Connection { result.has(at) == suits_lead(call, leads, index, at) }

  var others = Set<Connection>()
  for other_index, other in leads {
    invariant every it: Connection {
      others.has(it)
        == any done in 0..other_index { done != index and leads[done].suspects.has(it) }
    }

    if other_index == index { continue }
    for suspect in other.suspects { others.add(suspect) }
  }

  tests_for(call, leads[index].candidates())
    .filter(at => not route(call.rig, at).any(step => others.has(step)))
}

// Returns the suspects for an answer's button to count. It's none if the answer would regroup the
// leads, so that those aren't what is left. That can happen when a symptom could be from two leads.
pub fn Advice.counted(self, call: Call, is_live: Bool) -> List<Connection>? {
  claim if result is not none or @verdict is :one_fault(_) {
    if @next is :ask(question, _) { result == question.left_by(is_live) } else { result is none }
  }

  claim if @verdict is :several_faults and @asked() is some(at) and result is some(kept) {
    any lead in leads_after(call, Reading { at, is_live }) {
      every it: Connection { lead.candidates().has(it) == kept.has(it) }
    }
  }

  :ask(question, _) = @next else return none
  left = question.left_by(is_live)
  if @verdict is not :several_faults { return left }
  for lead in leads_after(call, Reading { at: question.at(), is_live }) {
    listed = lead.candidates()
    if left.all(it => listed.has(it)) and listed.all(it => left.has(it)) { return left }
  }

  none
}

fn leads_after(call: Call, reading: Reading) -> List<Lead> {
  leads.find(call.rig, call.answered(reading).findings)
}

pub fn Advice.suspects(self) -> List<Connection> {
  if @verdict is :one_fault(suspects) {
    suspects
  } else {
    @leads.flat_map(lead => lead.candidates())
  }
}
