// Where to look when one fault isn't enough.
import ./findings { Finding, clears, explains }
import ./rig { Rig }
import ./routes { Connection, connections }

// Symptoms that any one of the suspects would cause. If there are no suspects, the other findings
// contradict the symptom. Each of the `rivals` would cause only some of them, but another lead
// could be behind the rest.
pub data Lead { symptoms: List<Finding>, suspects: List<Connection>, rivals: List<Connection> = [] }

// Returns what the questions have to choose among, before the lead's fault can be named.
pub fn Lead.candidates(self) -> List<Connection> { @suspects + @rivals }

// Returns its only suspect, if that has no rivals.
pub fn Lead.last_suspect(self) -> Connection? {
  if @suspects is [only] and @rivals.is_empty() { only } else { none }
}

pub fn find(rig: Rig, findings: [Finding]) -> List<Lead> {
  claim every lead in result { holds_up(rig, findings, lead) }
  claim cover(result, findings)
  claim are_separate(result)
  claim every lead in result { lead.suspects.size > 0 or lead.symptoms.size == 1 }
  claim every lead in result { has_its_rivals(rig, findings, result, lead) }

  (leads, sound, all) = (group(rig, findings), known_sound(rig, findings), connections(rig))
  completed = leads.map(lead => Lead {
    ..lead,
    suspects: in_order(all, lead.suspects),
    rivals: in_order(all, rivals_of(rig, sound, leads, lead)),
  })

  // Sorting the suspects and filling in the rivals doesn't change which symptoms are shared.
  prove every i, lead in completed {
    every symptom: Finding {
      is_shared(rig, completed, lead, symptom) == is_shared(rig, leads, leads[i], symptom)
    }
  }

  prove every i, lead in completed {
    every it: Connection {
      can_stand_in(rig, completed, lead, it) == can_stand_in(rig, leads, leads[i], it)
    }
  }

  completed
}

// Puts connections in the order that a single fault's suspects have, which is that of `all`.
fn in_order(all: [Connection], listed: List<Connection>) -> List<Connection> {
  claim result.size == listed.size and every it: Connection { result.has(it) == listed.has(it) }
  claim if listed.all_distinct(it => it) { result.all_distinct(it => it) }

  listed.sorted_by(it => all.find(it) else all.size)
}

// Sorts the symptoms into groups that could each have one cause. The narrowest go first, so that a
// vague symptom joins a lead where it might have started another. That keeps the leads few, though
// it doesn't promise the fewest.
fn group(rig: Rig, findings: [Finding]) -> List<Lead> {
  claim every lead in result { holds_up(rig, findings, lead) }
  claim cover(result, findings)
  claim are_separate(result)
  claim every lead in result { lead.suspects.size > 0 or lead.symptoms.size == 1 }

  var leads = List<Lead>()
  narrowest_first = for_each_symptom(rig, findings).sorted_by(lead => lead.suspects.size)
  for done, next in narrowest_first {
    invariant every placed in narrowest_first[..done] {
      every symptom in placed.symptoms { has_lead(leads, symptom) }
    }

    prove holds_up(rig, findings, next)
    if lead_to_join(leads, next) is some(index) {
      leads[index] = leads[index].joined(next)
    } else {
      leads.push(next)
    }
  }

  leads
}

// Its symptoms were all reported. Its suspects are just those that would explain them all and that
// no finding clears, each listed once.
pub spec fn holds_up(rig: Rig, findings: [Finding], lead: Lead) -> Bool {
  are_reported = every symptom in lead.symptoms { findings.has(symptom) and symptom.is_trouble() }
  are_exact = every it: Connection {
    lead.suspects.has(it)
      == (not is_cleared(rig, findings, it)
        and every symptom in lead.symptoms { explains(rig, [it], symptom) })
  }

  lead.symptoms.size > 0 and are_reported and are_exact and lead.suspects.all_distinct(it => it)
}

// They're just the stand-ins that no finding clears, each listed once.
pub spec fn has_its_rivals(rig: Rig, findings: [Finding], leads: [Lead], lead: Lead) -> Bool {
  lead.rivals.all_distinct(it => it) and every it: Connection {
    lead.rivals.has(it)
      == (can_stand_in(rig, leads, lead, it) and not is_cleared(rig, findings, it))
  }
}

spec fn can_stand_in(rig: Rig, leads: [Lead], lead: Lead, fault: Connection) -> Bool {
  explains_some = any symptom in lead.symptoms { explains(rig, [fault], symptom) }
  explains_some and not lead.suspects.has(fault) and every symptom in lead.symptoms {
    explains(rig, [fault], symptom) or is_shared(rig, leads, lead, symptom)
  }
}

// Whether a suspect of another lead would explain it.
spec fn is_shared(rig: Rig, leads: [Lead], lead: Lead, symptom: Finding) -> Bool {
  any other in leads {
    any it in other.suspects { not lead.suspects.has(it) and explains(rig, [it], symptom) }
  }
}

pub spec fn is_cleared(rig: Rig, findings: [Finding], fault: Connection) -> Bool {
  any finding in findings { clears(rig, finding, fault) }
}

// No symptom is left without a lead.
pub spec fn cover(leads: [Lead], findings: [Finding]) -> Bool {
  every finding in findings {
    if finding.is_trouble() { has_lead(leads, finding) }
  }
}

spec fn has_lead(leads: [Lead], symptom: Finding) -> Bool {
  any lead in leads { lead.symptoms.has(symptom) }
}

// No two leads share a suspect, so no two could have been one.
pub spec fn are_separate(leads: [Lead]) -> Bool {
  every i, lead in leads {
    every j, other in leads {
      i == j or every suspect in lead.suspects { not other.suspects.has(suspect) }
    }
  }
}

// Whichever suspect is the true one in each lead, together they explain every finding.
pub proof fn a_fault_in_each_lead_explains_all(
  rig: Rig,
  findings: [Finding],
  broken: [Connection],
) {
  claim if find(rig, findings) returns leads {
    is_one_in_each = every lead in leads {
      any fault in broken { lead.suspects.has(fault) }
    }

    are_all_suspects = every fault in broken {
      any lead in leads { lead.suspects.has(fault) }
    }

    if is_one_in_each and are_all_suspects {
      every finding in findings { explains(rig, broken, finding) }
    }
  }

  // Faults that a finding doesn't clear explain it together, if any one of them does alone.
  prove every finding in findings {
    are_uncleared = every fault in broken { not clears(rig, finding, fault) }
    has_cause = any fault in broken { explains(rig, [fault], finding) }
    if are_uncleared and (has_cause or not finding.is_trouble()) { explains(rig, broken, finding) }
  }
}

// If the findings could be explained without a lead's only suspect, that would have a rival.
pub proof fn a_lone_suspect_is_needed(
  rig: Rig,
  findings: [Finding],
  leads: [Lead],
  lead: Lead,
  stand_in: Connection,
  broken: [Connection],
) {
  require holds_up(rig, findings, lead) and has_its_rivals(rig, findings, leads, lead)
  require every finding in findings { explains(rig, broken, finding) }
  require every fault in broken {
    fault == stand_in or any other in leads { other.suspects.has(fault) }
  }

  claim if lead.suspects is [only] and lead.rivals.is_empty() { broken.has(only) }

  if lead.suspects is [only] and lead.rivals.is_empty() and not broken.has(only) {
    prove every fault in broken { not is_cleared(rig, findings, fault) }
    prove every fault in broken { not can_stand_in(rig, leads, lead, fault) }
    prove every symptom in lead.symptoms {
      any fault in broken { explains(rig, [fault], symptom) }
    }

    prove every symptom in lead.symptoms {
      (broken.has(stand_in) and explains(rig, [stand_in], symptom))
        or is_shared(rig, leads, lead, symptom)
    }

    prove every symptom in lead.symptoms { is_shared(rig, leads, lead, symptom) }
    prove any fault in broken { explains(rig, [fault], lead.symptoms[0]) }
  }
}

// A symptom that one lead explains as it stands mustn't rule out the suspects of another.
fn lead_to_join(leads: [Lead], next: Lead) -> Size? {
  claim match result {
    some(index) => index < leads.size and leads[index].overlaps(next)
    none => every lead in leads { not lead.overlaps(next) }
  }

  claim every lead in leads {
    if lead.accounts_for(next) { result is some(index) and leads[index].accounts_for(next) }
  }

  leads.find_where(lead => lead.accounts_for(next))
    else leads.find_where(lead => lead.overlaps(next))
}

fn Lead.overlaps(self, other: Lead) -> Bool { @suspects.any(it => other.suspects.has(it)) }

fn Lead.accounts_for(self, other: Lead) -> Bool {
  not @suspects.is_empty() and @suspects.all(it => other.suspects.has(it))
}

fn Lead.joined(self, other: Lead) -> Lead {
  claim result.symptoms == @symptoms + other.symptoms
  claim every it: Connection {
    result.suspects.has(it) == (@suspects.has(it) and other.suspects.has(it))
  }

  Lead {
    symptoms: @symptoms + other.symptoms,
    suspects: @suspects.filter(suspect => other.suspects.has(suspect)),
  }
}

// Starts with whatever would cause any of the symptoms. Only those that no other lead shares can
// then rule anything out.
fn rivals_of(rig: Rig, sound: Set<Connection>, leads: [Lead], lead: Lead) -> List<Connection> {
  claim every it: Connection {
    result.has(it) == (can_stand_in(rig, leads, lead, it) and not sound.has(it))
  }

  claim result.all_distinct(it => it)

  var left = List<Connection>()
  for done, symptom in lead.symptoms {
    invariant every it: Connection {
      left.has(it) == any earlier in lead.symptoms[..done] { explains(rig, [it], earlier) }
    }

    left += causes_of(rig, symptom).filter(it => not left.has(it))
  }

  spec all_causes = left
  for done, symptom in lead.symptoms {
    invariant left.all_distinct(it => it)
    invariant every it: Connection {
      left.has(it)
        == (all_causes.has(it) and every earlier in lead.symptoms[..done] {
          explains(rig, [it], earlier) or is_shared(rig, leads, lead, earlier)
        })
    }

    causes = causes_of(rig, symptom)
    has_other_cause =
      leads.any(other => other.suspects.any(it => causes.has(it) and not lead.suspects.has(it)))
    if not has_other_cause { left.retain(it => causes.has(it)) }
  }

  left.filter(it => not lead.suspects.has(it) and not sound.has(it))
}

// Returns the connections that would each explain this symptom alone.
fn causes_of(rig: Rig, symptom: Finding) -> List<Connection> {
  claim every it: Connection { result.has(it) == explains(rig, [it], symptom) }
  claim result.all_distinct(it => it)

  evidence = symptom.evidence(rig)
  blamed = evidence.blamed else panic("trouble always blames something")
  blamed.filter(it => not evidence.sound.has(it))
}

fn for_each_symptom(rig: Rig, findings: [Finding]) -> List<Lead> {
  claim every lead in result { holds_up(rig, findings, lead) }
  claim cover(result, findings)
  claim every lead in result { lead.symptoms.size == 1 }

  sound = known_sound(rig, findings)
  var leads = List<Lead>()
  for symptom in findings {
    // Most findings aren't symptoms, and routes are slow to work out.
    if not symptom.is_trouble() { continue }
    suspects = causes_of(rig, symptom).filter(suspect => not sound.has(suspect))
    lead = Lead { symptoms: [symptom], suspects }
    leads.push(lead)
  }

  leads
}

// Returns the connections that something live depends on.
pub fn known_sound(rig: Rig, findings: [Finding]) -> Set<Connection> {
  claim every it: Connection { result.has(it) == is_cleared(rig, findings, it) }

  var sound = Set<Connection>()
  for finding in findings {
    for connection in finding.evidence(rig).sound { sound.add(connection) }
  }

  sound
}

// Returns the newest finding that shows live the very connection that this symptom says is dead.
pub fn contradiction(rig: Rig, findings: [Finding], symptom: Finding) -> Finding? {
  claim if symptom.found_dead() is some(dead) {
    match result {
      none => not is_cleared(rig, findings, dead)
      some(newest) => any i in 0..findings.size {
        findings[i] == newest
          and clears(rig, newest, dead)
          and every later in i + 1..findings.size { not clears(rig, findings[later], dead) }
      }
    }
  }

  dead = try symptom.found_dead()
  findings[try findings.find_last_where(finding => finding.evidence(rig).sound.has(dead))]
}
