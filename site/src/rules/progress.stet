// Why the questions come to an end, with none asked twice. The caller may be wrong about anything.
// Nothing here runs.
import ./advice { advise, was_found_dead }
import ./answers
import ./behavior { a_fault_reaches_all_after_it }
import ./calls { Call, looks_again }
import ./findings { Finding, Reading, clears, dead_at, explains, is_dead }
import ./leads { Lead, is_cleared }
import ./next_test { Split }
import ./rig { Rig }
import ./routes { Connection, exists, inside, route }

part progress_proofs

// Whether the findings already give the answer to its question.
spec fn is_settled(call: Call, at: Connection) -> Bool {
  is_cleared(call.rig, call.findings, at) or was_found_dead(call, at) or is_dark_receiver(call, at)
}

spec fn is_dark_receiver(call: Call, at: Connection) -> Bool {
  at == inside(at.device, :control)
    and call.rig.devices.get(at.device)?.kind is some(:lamp | :splitter)
    and call.findings.has(:mark(at.device, :unpowered))
    and not is_cleared(call.rig, call.findings, inside(at.device, :power))
}

// A question is about one of the rig's connections that isn't settled. Either answer settles it,
// and unsettles no other, so they run out.
pub proof fn each_answer_settles_another_question(call: Call, is_live: Bool) {
  claim if advise(call) returns advice and advice.asked() is some(at) {
    exists(call.rig, at) and not is_settled(call, at)
  }

  claim if advise(call) returns advice and advice.asked() is some(at) {
    if call.answered(Reading { at, is_live }) returns after {
      identical(after.rig, call.rig) and every it: Connection {
        if it == at or is_settled(call, it) { is_settled(after, it) }
      }
    }
  }

  if advise(call) returns advice and advice.asked() is some(at) {
    nothing_settled_is_asked(call)
    an_answer_unsettles_nothing(call, Reading { at, is_live })
  }
}
