import ./findings { Finding, dead_at, live_at }
import ./small_rig { Additions, a, b }

test "a call reads back as it was written" (additions: Additions) {
  var call = Call { rig: small_rig.grow(additions) }
  call.record(:mark(a, :unresponsive))
  call.record(dead_at(routes.inside(a, :control)))
  call.set_reachable(routes.cable(b, :power), false)
  expect read(write(call)) == call
}

// Three lamps, numbered from 1, with a control cable for each pair in `cables`.
fn by_hand(cables: [(Int, Int)], found: Str = "", last_name: Str = "C") -> Text {
  names = ["A", "B", last_name]
  lamps = List.filled_by(3, i => json.fill(`[?, {"name": ?, "kind": "lamp"}]`, i + 1, names[i]))
  entries = cables.map(
    ((from, to)) => json.fill(
      `[{"device": ?, "line": "control"}, {"device": ?, "number": 1}]`,
      to,
      from,
    )
  )
  `{"rig": {"devices": [`
    + lamps.join(",")
    + `], "cables": [`
    + entries.join(",")
    + `]}, "findings": [`
    + found
    + "]}"
}

test "a file with two plugs in one socket is refused" {
  expect read(by_hand([(1, 2), (2, 3)])) is not none
  expect read(by_hand([(1, 2), (1, 3)])) is none
  expect read(by_hand([(1, 3), (2, 3)])) is none
}

test "a file with a loop, a missing device, a repeated name or two marks on a lamp is refused" {
  expect read(by_hand([(1, 2), (2, 1)])) is none
  expect read(by_hand([(1, 2), (2, 3), (3, 1)])) is none
  expect read(by_hand([(3, 3)])) is none
  expect read(by_hand([(1, 4)])) is none
  expect read(by_hand([], last_name: "a")) is none
  expect read(by_hand([], found: `{"mark": [1, "working"]}`)) is not none
  expect read(by_hand([], found: `{"mark": [4, "working"]}`)) is none
  expect read(by_hand([], found: `{"mark": [1, "working"]}, {"mark": [1, "unpowered"]}`)) is none
}

fn linked(cables: [(Int, Int)]) -> Text {
  by_hand(cables).replace(`"control"`, `"power"`).replace(`"number":1`, `"number":2`)
}

test "a file whose links share a socket or make a loop is refused" {
  expect read(linked([(1, 2), (2, 3)])) is not none
  expect read(linked([(1, 2), (1, 3)])) is none
  expect read(linked([(1, 2), (2, 3), (3, 1)])) is none
}

fn with_circuits(kind: Str, count: Int, rest: Str = "") -> Text {
  device = json.fill(`[1, {"name": "A", "kind": ?, "circuits": ?}]`, kind, count)
  `{"rig": {"devices": [` + device + "]}" + rest + "}"
}

test "a file with an impossible number of circuits is refused" {
  counts = List.filled_by(27, index => index - 2)
  expect counts.filter(it => read(with_circuits("distro", it)) is not none) == [1, 2, 3, 4, 6, 12]
  kind = each("lamp", "splitter", "desk", "mains")
  expect counts.filter(it => read(with_circuits(kind, it)) is not none) == [1]
}

test "a file that tests or sets aside a circuit that isn't there is refused" {
  (kind, count, line, number, is_there) = each(
    ("distro", 4, "power", 1, true),
    ("distro", 4, "power", 4, true),
    ("distro", 4, "power", 0, false),
    ("distro", 4, "power", 5, false),
    ("distro", 4, "control", 1, false),
    ("distro", 1, "power", 1, false),
    ("lamp", 1, "power", 1, false),
  )

  at = json.fill(`{"device": 1, "line": ?, "part": {"circuit": ?}}`, line, number)
  rest = each(
    `, "findings": [{"tested": {"is_live": true, "at": ` + at + "}}]",
    `, "out_of_reach": [` + at + "]",
  )

  expect (read(with_circuits(kind, count, rest)) is not none) == is_there
}

test "a call reads back when mending leaves a display both lit and dark" {
  display = routes.inside(a, :power)
  given = Call { rig: small_rig.build(), findings: [:mark(a, :unresponsive), dead_at(display)] }
  var call = read(write(given)) else panic("the file was refused")
  call.mend(routes.cable(a, :control))
  expect call.findings == [live_at(display), dead_at(display)]
  expect read(write(call)) == call
}

test "two tests of one connection are refused, unless they're of a display, lit and then dark" {
  (display, incoming) = (routes.inside(a, :power), routes.cable(a, :power))
  breaker = routes.inside(small_rig.distro, :power)
  found: List<Finding> = each(
    [dead_at(display), live_at(display)],
    [dead_at(display), dead_at(display)],
    [live_at(incoming), dead_at(incoming)],
    [live_at(breaker), dead_at(breaker)],
  )

  expect read(write(Call { rig: small_rig.build(), findings: found })) is none
}
