import ./findings { Reading, Status, dead_at }
import ./routes { cable, inside }
import ./small_rig { Additions, a, b, c, d, desk, far, fixtures, mains, near, pick, splitter }

test "symptoms that could have one cause share a lead" {
  found: List<Finding> = [
    :mark(c, :unresponsive),
    :mark(a, :working),
    :mark(b, :unresponsive),
    :mark(d, :unpowered),
  ]
  expect find(small_rig.build(), found) == [
    Lead {
      symptoms: [:mark(b, :unresponsive), :mark(c, :unresponsive)],
      suspects: [cable(b, :control)],
    },
    Lead { symptoms: [:mark(d, :unpowered)], suspects: [cable(d, :power), inside(d, :power)] },
  ]
}

test "a dead cable that feeds a working lamp has no suspects" {
  dead = Finding.tested(Reading { at: cable(a, :control), is_live: false })
  expect find(small_rig.build(), [dead, :mark(c, :working)])
    == [Lead { symptoms: [dead], suspects: [] }]
}

test "a symptom that one lead explains doesn't narrow another" {
  no_signal = dead_at(cable(near, :control))
  blackout: List<Finding> = [
    :mark(splitter, :unpowered),
    :mark(a, :unpowered),
    :mark(far, :unresponsive),
  ]

  // A dead desk would silence Far too, but with the splitter out that says nothing against it.
  expect find(small_rig.with_near_and_far(), blackout + [no_signal]) == [
    Lead { symptoms: [no_signal], suspects: [inside(desk, :control), cable(near, :control)] },
    Lead { symptoms: blackout, suspects: [inside(mains, :power)] },
  ]
}

test "a lead's suspects and rivals are in the order of a single fault's" (
  additions: Additions,
  marks: [(u8, Status); 4],
) {
  rig = small_rig.grow(additions)
  found = marks.map(((choice, status)) => Finding.mark(pick(fixtures(rig), choice), status))
  for lead in find(rig, found) {
    for listed in [lead.suspects, lead.rivals] {
      expect listed == connections(rig).filter(it => listed.has(it))
    }
  }
}
