// What's proved of the questions: where an answer leads, and what they end at. Nothing here runs.
import ./advice { advise, is_available, is_last_suspect }
import ./behavior
import ./calls { Call, looks_again }
import ./diagnosis { explains_all }
import ./findings { Finding, Reading, clears, explains, is_dead }
import ./leads { Lead, is_cleared }
import ./next_test { worst_case }
import ./rig { Rig }
import ./routes { Connection, route }

// While one fault is enough, Yes or No leaves exactly the suspects that its button counted. They're
// fewer each time, until only one is left.
pub proof fn an_answer_leaves_what_it_counted(call: Call, is_live: Bool) {
  claim if advise(call) returns advice
      and advice.verdict is :one_fault(suspects)
      and suspects.size > 1
      and advice.next is :ask(question, _) {
    if call.answered(Reading { at: question.at(), is_live }) returns after
        and advise(after) returns next_advice {
      next_advice.verdict is :one_fault(left)
        and are_same(left, question.left_by(is_live))
        and left.size < suspects.size
    }
  }

  if advise(call) returns advice
      and advice.verdict is :one_fault(suspects)
      and suspects.size > 1
      and advice.next is :ask(question, _) {
    reading = Reading { at: question.at(), is_live }
    counted = question.left_by(is_live)
    prove suspects.all_distinct(fault => fault)
    prove question is :split(best) and best.divides(call.rig, suspects)
    prove counted.all_distinct(fault => fault)
    prove 0 < counted.size < suspects.size
    if call.answered(reading) returns after and advise(after) returns next_advice {
      prove every fault: Connection {
        explains_all(call.rig, fault, after.findings) == counted.has(fault)
      } by {
        an_answer_loses_nothing(call, reading, [counted[0]], [fault])
      }

      an_answer_loses_nothing(call, reading, [counted[0]], [])
      prove explains_all(call.rig, counted[0], after.findings)
      if next_advice.verdict is :one_fault(left) {
        pigeonhole(left, fault => fault, counted)
        pigeonhole(counted, fault => fault, left)
      }
    }
  }
}

spec fn are_same(left: [Connection], counted: [Connection]) -> Bool {
  left.size == counted.size and every it: Connection { left.has(it) == counted.has(it) }
}

// An answer may be kept as a mark, which replaces other findings. But if the caller is right, and
// the faults in `truth` explain all that they've said, it replaces only findings that it implies.
pub proof fn an_answer_loses_nothing(
  call: Call,
  reading: Reading,
  truth: List<Connection>,
  broken: List<Connection>,
) {
  require fits(call.rig, truth, call.findings) and explains(call.rig, truth, :tested(reading))
  claim if call.answered(reading) returns after {
    fits(call.rig, broken, after.findings)
      == (fits(call.rig, broken, call.findings) and explains(call.rig, broken, :tested(reading)))
  }

  if reading.as_finding(call.rig) returns newer {
    prove explains(call.rig, truth, newer)
    prove explains(call.rig, broken, newer) == explains(call.rig, broken, :tested(reading))
    prove every earlier in call.findings {
      if looks_again(newer, earlier) and explains(call.rig, broken, newer) {
        explains(call.rig, broken, earlier)
      }
    } by {
      behavior.when_a_device_is_dead(call.rig, truth, reading.at.device)
      behavior.when_a_device_is_dead(call.rig, broken, reading.at.device)
    }
  }
}

// If the caller is right, a confirmed fault really is broken, whatever else is. No other is named
// while they could test it.
pub proof fn a_confirmed_fault_is_broken(call: Call, broken: List<Connection>) {
  claim if advise(call) returns advice and fits(call.rig, broken, call.findings) {
    every fault, certainty in advice.named {
      if certainty == :confirmed { broken.has(fault) }
    }
  }

  claim if advise(call) returns advice and fits(call.rig, broken, call.findings) {
    every fault, _ in advice.named { broken.has(fault) or not is_available(call, fault) }
  }

  if advise(call) returns advice and fits(call.rig, broken, call.findings) {
    // It's dead, so something on its route is broken, and that can't have been cleared.
    prove every fault, certainty in advice.named {
      if certainty == :confirmed { broken.has(fault) }
    } by {
      if broken.first_where(it => route(call.rig, fault).has(it)) is some(cause) {
        all_before_a_last_suspect_is_cleared(call, fault, cause)
      }
    }
  }
}

// Anything else on its route would be a suspect too.
pub proof fn all_before_a_last_suspect_is_cleared(call: Call, last: Connection, other: Connection) {
  spec is_possible =
    route(call.rig, last).has(other) and not is_cleared(call.rig, call.findings, other)
  claim if advise(call) returns advice and is_last_suspect(advice, last) and is_possible {
    other == last
  }

  if advise(call) returns advice and is_last_suspect(advice, last) and is_possible {
    an_earlier_fault_explains_as_much(call.rig, call.findings, other, last)
    if advice.verdict is :one_fault(suspects) {
      prove suspects.has(last) and suspects.has(other)
    } else if advice.leads.first_where(it => it.suspects == [last]) is some(lead) {
      prove leads.holds_up(call.rig, call.findings, lead)
      prove lead.suspects.has(last)

      // It explains each symptom that the last suspect does.
      prove lead.suspects.has(other)
    }
  }
}

proof fn an_earlier_fault_explains_as_much(
  rig: Rig,
  findings: [Finding],
  earlier: Connection,
  later: Connection,
) {
  claim every finding in findings {
    if route(rig, later).has(earlier) and explains(rig, [later], finding) {
      explains(rig, [earlier], finding) or clears(rig, finding, earlier)
    }
  } by {
    if finding.found_dead() is some(at) { behavior.a_fault_reaches_all_after_it(rig, later, at) }
  }
}

// Nobody is told that no test would help while there's one that tells two suspects apart.
pub proof fn no_useful_test_is_denied(call: Call, at: Connection) {
  claim if advise(call) returns advice and advice.next == :stuck(:no_test_would_help) {
    if is_available(call, at) {
      worst_case(call.rig, advice.suspects(), at) == advice.suspects().size
    }
  }
}

// If a lead has no suspects, there's always a finding to name as the reason.
pub proof fn a_symptom_without_suspects_is_contradicted(rig: Rig, findings: [Finding]) {
  claim if leads.find(rig, findings) returns all_leads {
    every lead in all_leads {
      if lead.suspects.is_empty() {
        lead.symptoms is [symptom] and leads.contradiction(rig, findings, symptom) is not none
      }
    }
  }
}

// With several faults, nobody is told to fix something if another connection could take its place,
// even with the help of every suspect in the other leads.
pub proof fn no_one_connection_replaces_a_named_fault(
  call: Call,
  stand_in: Connection,
  broken: List<Connection>,
) {
  claim if advise(call) returns advice and advice.verdict is :several_faults {
    if has_one_stand_in(advice.leads, stand_in, broken) and fits(call.rig, broken, call.findings) {
      every fault, _ in advice.named { broken.has(fault) }
    }
  }

  if advise(call) returns advice
      and advice.verdict is :several_faults
      and fits(call.rig, broken, call.findings)
      and has_one_stand_in(advice.leads, stand_in, broken) {
    prove every lead in advice.leads {
      if lead.suspects is [only] and lead.rivals.is_empty() { broken.has(only) }
    } by {
      leads.a_lone_suspect_is_needed(call.rig, call.findings, advice.leads, lead, stand_in, broken)
    }
  }
}

spec fn has_one_stand_in(leads: [Lead], stand_in: Connection, broken: [Connection]) -> Bool {
  every fault in broken {
    fault == stand_in or any lead in leads { lead.suspects.has(fault) }
  }
}

spec fn fits(rig: Rig, broken: [Connection], findings: [Finding]) -> Bool {
  every finding in findings { explains(rig, broken, finding) }
}
