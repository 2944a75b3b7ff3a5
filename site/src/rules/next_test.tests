import ./routes { cable, connections, inside }
import ./small_rig { a, b, c, d, splitter }

const in_a_row = [
  cable(splitter, :control),
  cable(a, :control),
  cable(b, :control),
  cable(c, :control),
]

test "a chain is tested in the middle" {
  rig = small_rig.build()
  expect most_even(rig, in_a_row, connections(rig))
    == Split { at: cable(a, :control), if_dead: in_a_row[..2], if_live: in_a_row[2..] }
}

test "an uneven test is better than none" {
  best = most_even(small_rig.build(), in_a_row, [cable(c, :control), inside(d, :control)])
  expect best?.at == inside(d, :control) and best?.if_live.size == 3
}

test "a test whose answer is already known isn't suggested" {
  rig = small_rig.build()
  expect most_even(rig, in_a_row, [cable(c, :control), cable(a, :power)]) is none
  expect most_even(rig, in_a_row[..1], connections(rig)) is none
  expect most_even(rig, [], connections(rig)) is none
}
