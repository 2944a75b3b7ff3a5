// Where to look when one fault isn't enough.
import ./findings { Finding, clears, explains }
import ./rig { Rig }
import ./routes { Connection }

// Symptoms that any one of the suspects would cause. If there are no suspects, the other findings
// contradict the symptom.
pub data Lead { symptoms: List<Finding>, suspects: List<Connection> }

// Sorts the symptoms into groups that could each have one cause. The narrowest go first, so that a
// vague symptom joins a lead where it might have started another. That keeps the leads few, though
// it doesn't promise the fewest.
pub fn find(rig: Rig, found: [Finding]) -> List<Lead> {
  claim every lead in result { holds_up(rig, found, lead) }
  claim cover(result, found)
  claim are_separate(result)

  var leads = List<Lead>()
  narrowest_first = for_each_symptom(rig, found).sorted_by(lead => lead.suspects.size)
  for done, next in narrowest_first {
    invariant every lead in leads { holds_up(rig, found, lead) }
    invariant are_separate(leads)
    invariant every placed in narrowest_first[..done] {
      every symptom in placed.symptoms { has_lead(leads, symptom) }
    }

    prove holds_up(rig, found, next)
    spec before = leads
    if lead_to_join(leads, next) is some(index) {
      leads[index] = leads[index].joined(next)
      prove holds_up(rig, found, leads[index])
    } else {
      leads.push(next)
    }

    prove every symptom: Finding {
      if next.symptoms.has(symptom) or has_lead(before, symptom) { has_lead(leads, symptom) }
    }
  }

  leads
}

// Its symptoms were all reported. Its suspects are just those that would explain them all and that
// no finding clears, each listed once.
pub spec fn holds_up(rig: Rig, found: [Finding], lead: Lead) -> Bool {
  are_reported = every symptom in lead.symptoms { found.has(symptom) and symptom.is_trouble() }
  are_exact = every it: Connection {
    lead.suspects.has(it)
      == (not is_cleared(rig, found, it)
        and every symptom in lead.symptoms { explains(rig, [it], symptom) })
  }

  lead.symptoms.size > 0 and are_reported and are_exact and lead.suspects.all_distinct(it => it)
}

pub spec fn is_cleared(rig: Rig, found: [Finding], fault: Connection) -> Bool {
  any finding in found { clears(rig, finding, fault) }
}

// No symptom is left without a lead.
pub spec fn cover(leads: [Lead], found: [Finding]) -> Bool {
  every finding in found {
    if finding.is_trouble() { has_lead(leads, finding) }
  }
}

spec fn has_lead(leads: [Lead], symptom: Finding) -> Bool {
  any lead in leads { lead.symptoms.has(symptom) }
}

// No two leads share a suspect, so no two could have been one.
pub spec fn are_separate(leads: [Lead]) -> Bool {
  every i, lead in leads {
    every j, other in leads {
      i == j or every suspect in lead.suspects { not other.suspects.has(suspect) }
    }
  }
}

// Whichever suspect is the true one in each lead, together they explain every finding.
pub proof fn a_fault_in_each_lead_explains_all(rig: Rig, found: [Finding], broken: [Connection]) {
  claim if find(rig, found) returns leads {
    is_one_in_each = every lead in leads {
      any fault in broken { lead.suspects.has(fault) }
    }

    are_all_suspects = every fault in broken {
      any lead in leads { lead.suspects.has(fault) }
    }

    if is_one_in_each and are_all_suspects {
      every finding in found { explains(rig, broken, finding) }
    }
  }
}

// A symptom that one lead explains as it stands mustn't rule out the suspects of another.
fn lead_to_join(leads: [Lead], next: Lead) -> Size? {
  claim match result {
    some(index) => index < leads.size and leads[index].overlaps(next)
    none => every lead in leads { not lead.overlaps(next) }
  }

  claim every lead in leads {
    if lead.accounts_for(next) { result is some(index) and leads[index].accounts_for(next) }
  }

  leads.find_where(lead => lead.accounts_for(next))
    else leads.find_where(lead => lead.overlaps(next))
}

fn Lead.overlaps(self, other: Lead) -> Bool { @suspects.any(it => other.suspects.has(it)) }

fn Lead.accounts_for(self, other: Lead) -> Bool {
  not @suspects.is_empty() and @suspects.all(it => other.suspects.has(it))
}

fn Lead.joined(self, other: Lead) -> Lead {
  claim result.symptoms == @symptoms + other.symptoms
  claim every it: Connection {
    result.suspects.has(it) == (@suspects.has(it) and other.suspects.has(it))
  }

  Lead {
    symptoms: @symptoms + other.symptoms,
    suspects: @suspects.filter(suspect => other.suspects.has(suspect)),
  }
}

fn for_each_symptom(rig: Rig, found: [Finding]) -> List<Lead> {
  claim every lead in result { holds_up(rig, found, lead) }
  claim cover(result, found)

  sound = known_sound(rig, found)
  var leads = List<Lead>()
  for done, symptom in found {
    invariant every lead in leads { holds_up(rig, found, lead) }
    invariant cover(leads, found[..done])

    // Most findings aren't symptoms, and routes are slow to work out.
    if not symptom.is_trouble() { continue }
    blamed = symptom.evidence(rig).blamed else panic("trouble always blames something")
    lead = Lead { symptoms: [symptom], suspects: blamed.filter(suspect => not sound.has(suspect)) }
    prove every it: Connection {
      if clears(rig, symptom, it) { is_cleared(rig, found, it) }
    }

    prove lead.symptoms[0] == symptom
    prove holds_up(rig, found, lead)
    leads.push(lead)
  }

  leads
}

// Returns the connections that something live depends on.
pub fn known_sound(rig: Rig, found: [Finding]) -> Set<Connection> {
  claim every it: Connection { result.has(it) == is_cleared(rig, found, it) }

  var sound = Set<Connection>()
  for finding in found {
    for connection in finding.evidence(rig).sound { sound.add(connection) }
  }

  sound
}
