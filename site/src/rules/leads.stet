// Where to look when one fault isn't enough.
import ./findings { Finding, explains }
import ./rig { Rig }
import ./routes { Connection }

// Symptoms that any one of the suspects would cause. If there are no suspects, the other findings
// contradict the symptom.
pub data Lead { symptoms: List<Finding>, suspects: List<Connection> }

// Sorts the symptoms into groups that could each have one cause. The narrowest go first, so that a
// vague symptom joins a lead where it might have started another. That keeps the leads few, though
// it doesn't promise the fewest.
pub fn find(rig: Rig, found: [Finding]) -> List<Lead> {
  claim every lead in result { holds_up(rig, found, lead) }

  var leads = List<Lead>()
  for next in for_each_symptom(rig, found).sorted_by(lead => lead.suspects.size) {
    if leads.find_where(lead => not lead.joined(next).suspects.is_empty()) is some(index) {
      leads[index] = leads[index].joined(next)
    } else {
      leads.push(next)
    }
  }

  leads
}

// Each suspect explains each of the symptoms, and nothing that was found live depends on it.
spec fn holds_up(rig: Rig, found: [Finding], lead: Lead) -> Bool {
  every suspect in lead.suspects {
    not known_sound(rig, found).has(suspect)
      and every symptom in lead.symptoms { explains(rig, [suspect], symptom) }
  }
}

fn Lead.joined(self, other: Lead) -> Lead {
  Lead {
    symptoms: @symptoms + other.symptoms,
    suspects: @suspects.filter(suspect => other.suspects.has(suspect)),
  }
}

fn for_each_symptom(rig: Rig, found: [Finding]) -> List<Lead> {
  claim every lead in result { holds_up(rig, found, lead) }

  sound = known_sound(rig, found)
  var leads = List<Lead>()
  for symptom in found {
    blamed = symptom.evidence(rig).blamed else continue
    leads.push(Lead {
      symptoms: [symptom],
      suspects: blamed.filter(suspect => not sound.has(suspect)),
    })
  }

  leads
}

// Returns the connections that something live depends on.
pub fn known_sound(rig: Rig, found: [Finding]) -> Set<Connection> {
  claim every it: Connection {
    result.has(it) == any finding in found { finding.evidence(rig).sound.has(it) }
  }

  var sound = Set<Connection>()
  for finding in found {
    for connection in finding.evidence(rig).sound { sound.add(connection) }
  }

  sound
}
