// Picks the connection to test next.
import ./findings { is_dead }
import ./rig { Rig }
import ./routes { Connection, route }

// A connection to test, with the suspects that each answer would leave.
pub data Split { at: Connection, if_dead: List<Connection>, if_live: List<Connection> }

pub type Question =
  // Either answer leaves some of the suspects, and rules out the others.
  | split(Split)
  // A test of a last suspect, which No confirms and Yes rules out.
  | confirm(Connection)

// Returns the connection to test.
pub fn Question.at(self) -> Connection {
  match self {
    :split(test) => test.at
    :confirm(suspect) => suspect
  }
}

// Returns the suspects that this answer would leave.
pub fn Question.left_by(self, is_live: Bool) -> List<Connection> {
  match self {
    :split(test) => if is_live { test.if_live } else { test.if_dead }
    :confirm(suspect) => if is_live { [] } else { [suspect] }
  }
}

// How many suspects a test leaves, if its answer is the unlucky one. The fewer, the more even.
pub spec fn worst_case(rig: Rig, suspects: [Connection], at: Connection) -> Int {
  upstream = suspects.count(suspect => route(rig, at).has(suspect))
  max(upstream, suspects.size - upstream)
}

// Whether each answer has just the suspects that would give it, in the order that they came.
pub spec fn Split.divides(self, rig: Rig, suspects: [Connection]) -> Bool {
  @if_dead == suspects.filter(suspect => is_dead(rig, [suspect], @at))
    and @if_live == suspects.filter(suspect => not is_dead(rig, [suspect], @at))
}

fn split(rig: Rig, suspects: [Connection], at: Connection) -> Split {
  claim result.at == at and result.larger_side() == worst_case(rig, suspects, at)
  claim result.divides(rig, suspects)
  claim result.if_dead.size + result.if_live.size == suspects.size

  upstream = route(rig, at)
  Split {
    at,
    if_dead: suspects.filter(suspect => upstream.has(suspect)),
    if_live: suspects.filter(suspect => not upstream.has(suspect)),
  }
}

fn Split.larger_side(self) -> Int { max(@if_dead.size, @if_live.size) }

// Returns the test that splits the suspects most evenly, or the earliest of those that tie. It's
// none if no available test would tell any of them apart.
pub fn most_even(rig: Rig, suspects: [Connection], available: [Connection]) -> Split? {
  claim if result is some(best) { best.divides(rig, suspects) }
  claim if result is some(best) {
    available.has(best.at) and every other in available {
      worst_case(rig, suspects, best.at) <= worst_case(rig, suspects, other)
    }
  }

  // Nobody is sent up a ladder for a test that might rule nothing out, or left without a test that
  // would help.
  claim if result is some(best) { worst_case(rig, suspects, best.at) < suspects.size }
  claim if result is some(best) { best.if_dead.size > 0 and best.if_live.size > 0 }
  claim if result is none {
    every other in available { worst_case(rig, suspects, other) == suspects.size }
  }

  var chosen: Split? = none
  var to_beat = suspects.size
  for done, at in available {
    invariant to_beat == (chosen?.larger_side() else suspects.size)

    // No test so far is better than the chosen one.
    invariant every other in available[..done] { to_beat <= worst_case(rig, suspects, other) }

    candidate = split(rig, suspects, at)
    if candidate.larger_side() < to_beat {
      to_beat = candidate.larger_side()
      chosen = candidate
    }
  }

  chosen
}
