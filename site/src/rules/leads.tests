import ./findings { Reading }
import ./routes { cable, inside }
import ./small_rig { a, b, c, d }

test "symptoms that could have one cause share a lead" {
  found: List<Finding> = [
    :mark(c, :unresponsive),
    :mark(a, :working),
    :mark(b, :unresponsive),
    :mark(d, :unpowered),
  ]
  expect find(small_rig.build(), found) == [
    Lead {
      symptoms: [:mark(b, :unresponsive), :mark(c, :unresponsive)],
      suspects: [cable(b, :control)],
    },
    Lead { symptoms: [:mark(d, :unpowered)], suspects: [inside(d, :power), cable(d, :power)] },
  ]
}

test "a dead cable that feeds a working lamp has no suspects" {
  dead = Finding.tested(Reading { at: cable(a, :control), is_live: false })
  expect find(small_rig.build(), [dead, :mark(c, :working)])
    == [Lead { symptoms: [dead], suspects: [] }]
}
