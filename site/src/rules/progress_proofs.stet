// What a question can be about, and what its answer does to the findings.
part of progress

proof fn nothing_settled_is_asked(call: Call) {
  claim if advise(call) returns advice and advice.asked() is some(at) { not is_settled(call, at) }

  if advise(call) returns advice and advice.next is :ask(question, _) {
    (rig, findings, at) = (call.rig, call.findings, question.at())
    fuse = inside(at.device, :power)
    prove if is_dark_receiver(call, at) { route(rig, at).has(fuse) }
    match question {
      :confirm(_) => {
        answers.all_before_a_last_suspect_is_cleared(call, at, fuse)
        prove not is_cleared(rig, findings, at)
      }
      :split(best) => {
        // No would leave this suspect, so the connection isn't known to be live.
        cause = best.if_dead[0]
        prove best.if_dead.has(cause)
        prove route(rig, at).has(cause) and not is_cleared(rig, findings, cause)
        clearing_goes_back(rig, findings, cause, at)

        // And Yes would leave another, so it isn't known to be dead.
        prove every symptom in findings { symptom.found_dead() != at } by {
          no_symptom_gives_the_answer(call, symptom, cause)
        }

        no_symptom_gives_the_answer(call, :mark(at.device, :unpowered), fuse)
      }
    }
  }
}

proof fn clearing_goes_back(rig: Rig, findings: [Finding], earlier: Connection, later: Connection) {
  require route(rig, later).has(earlier)
  claim every finding in findings {
    if clears(rig, finding, later) { clears(rig, finding, earlier) }
  } by {
    match finding {
      :mark(device, _) => {
        // A mark tells of both the receiver and the fuse.
        a_fault_reaches_all_after_it(rig, later, inside(device, :control))
        a_fault_reaches_all_after_it(rig, later, inside(device, :power))
      }
      :tested(reading) => a_fault_reaches_all_after_it(rig, later, reading.at)
    }
  }
}

// A test that splits suspects isn't fed by anything that was found dead, if that has a possible
// cause.
proof fn no_symptom_gives_the_answer(call: Call, symptom: Finding, cause: Connection) {
  spec is_credible = call.findings.has(symptom)
    and explains(call.rig, [cause], symptom)
    and not is_cleared(call.rig, call.findings, cause)
  claim if is_credible and symptom.found_dead() is some(dead) and advise(call) returns advice {
    if advice.next is :ask(:split(best), _) { not route(call.rig, best.at).has(dead) }
  }

  if is_credible
      and symptom.found_dead() is some(dead)
      and advise(call) returns advice
      and advice.next is :ask(:split(best), for_lead)
      and route(call.rig, best.at).has(dead) {
    rig = call.rig
    a_fault_reaches_all_after_it(rig, dead, best.at)
    prove every it: Connection {
      if explains(rig, [it], symptom) { is_dead(rig, [it], best.at) }
    }

    if advice.verdict is :one_fault(suspects) {
      prove every it in suspects { is_dead(rig, [it], best.at) }
      yes_leaves_nothing(rig, suspects, best)
    } else if for_lead is some(index) {
      prove best.divides(rig, advice.leads[index].candidates())
      it_is_that_leads_symptom(call, advice.leads, index, best.at, symptom, cause)
      yes_leaves_nothing(rig, advice.leads[index].candidates(), best)
    }
  }
}

proof fn yes_leaves_nothing(rig: Rig, suspects: [Connection], split: Split) {
  require split.divides(rig, suspects) and every it in suspects { is_dead(rig, [it], split.at) }
  claim split.if_live.is_empty()
}

// The symptom's own suspects would spoil the test for any other lead, and no rival can do without
// it.
proof fn it_is_that_leads_symptom(
  call: Call,
  all_leads: [Lead],
  index: Size,
  at: Connection,
  symptom: Finding,
  cause: Connection,
) {
  require index < all_leads.size
    and leads.has_its_rivals(call.rig, call.findings, all_leads, all_leads[index])
  require every lead in all_leads { leads.holds_up(call.rig, call.findings, lead) }
  require every lead in all_leads { lead.suspects.size > 0 or lead.symptoms.size == 1 }
  require every i, other in all_leads { i == index or not is_dead(call.rig, other.suspects, at) }
  require any lead in all_leads { lead.symptoms.has(symptom) }
  require explains(call.rig, [cause], symptom) and not is_cleared(call.rig, call.findings, cause)
  require every it: Connection {
    if explains(call.rig, [it], symptom) { is_dead(call.rig, [it], at) }
  }

  claim every it in all_leads[index].candidates() { is_dead(call.rig, [it], at) }

  if all_leads.find_where(it => it.symptoms.has(symptom)) is some(own) {
    lead = all_leads[own]

    // Its lead has a suspect: either it has gathered several symptoms, or `cause` is one.
    prove if lead.symptoms.size == 1 { lead.suspects.has(cause) }
    prove lead.suspects.has(lead.suspects[0])
    prove own == index
    prove every it in lead.suspects { explains(call.rig, [it], symptom) }
    prove every other in all_leads {
      every it in other.suspects {
        lead.suspects.has(it) or not explains(call.rig, [it], symptom)
      }
    }

    prove every it in lead.rivals { explains(call.rig, [it], symptom) }
  }
}

proof fn an_answer_unsettles_nothing(call: Call, reading: Reading) {
  require not is_settled(call, reading.at)
  claim if call.answered(reading) returns after {
    every it: Connection {
      if it == reading.at or is_settled(call, it) { is_settled(after, it) }
    }
  }

  if call.answered(reading) returns after and reading.as_finding(call.rig) returns newer {
    (rig, device) = (call.rig, reading.at.device)
    prove after.findings.has(newer)
    prove is_settled(after, reading.at)

    // Only an answer that's kept as a mark replaces anything.
    prove every earlier in call.findings {
      after.findings.has(earlier)
        or (newer == :mark(device, :working) and looks_again(newer, earlier))
        or (newer == :mark(device, :unpowered) and earlier == dead_at(inside(device, :control)))
    } by {
      prove not clears(rig, earlier, reading.at) and earlier.found_dead() != reading.at
      prove route(rig, reading.at).has(reading.at)
      prove if newer is :mark(_, _) {
        route(rig, inside(device, :control)).has(inside(device, :power))
      }
    }

    prove every it: Connection {
      if is_cleared(rig, call.findings, it) { is_cleared(rig, after.findings, it) }
    }

    prove if newer is :mark(_, _) {
      is_settled(after, inside(device, :control)) and is_settled(after, inside(device, :power))
    }

    prove every it: Connection {
      if was_found_dead(call, it) { is_settled(after, it) }
    }

    prove every it: Connection {
      if is_dark_receiver(call, it) { is_settled(after, it) }
    } by {
      behavior.a_fuse_feeds_only_its_receiver(rig, it.device, reading.at)
      behavior.a_fuse_feeds_only_its_receiver(rig, it.device, inside(device, :power))
    }
  }
}
