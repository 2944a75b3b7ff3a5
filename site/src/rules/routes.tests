import ./small_rig { a, b, c, d, desk, distro, join, link, mains, splitter }

test "a signal depends on the splitter's power, but not on that of the lamps before it" {
  expect route(small_rig.build(), cable(b, :control)) == [
    cable(b, :control),
    cable(a, :control),
    inside(splitter, :control),
    cable(splitter, :control),
    inside(splitter, :power),
    inside(desk, :control),
    cable(splitter, :power),
    inside(mains, :power),
  ]
}

test "a lamp's power comes by a route of its own" {
  expect route(small_rig.build(), inside(b, :power)) == [
    inside(b, :power),
    cable(b, :power),
    inside(distro, :power),
    cable(distro, :power),
    inside(mains, :power),
  ]
}

test "circuits share a distro's sockets evenly, in order" {
  var rig = small_rig.build()
  (count, expected) = each(
    (1, ""),
    (2, "1 1 1 1 1 1 2 2 2 2 2 2"),
    (3, "1 1 1 1 2 2 2 2 3 3 3 3"),
    (4, "1 1 1 2 2 2 3 3 3 4 4 4"),
    (6, "1 1 2 2 3 3 4 4 5 5 6 6"),
    (12, "1 2 3 4 5 6 7 8 9 10 11 12"),
  )

  rig.set_circuits(distro, count)
  rig.rename(distro, "Renamed")
  expect rig.outlets(distro).filter_map(it => rig.circuit_of(it)).map(it => "{it}").join(" ")
    == expected
}

test "a circuit's breaker comes after the main one" {
  var rig = small_rig.build()
  rig.set_circuits(distro, 6)
  expect route(rig, cable(c, :power))[..3]
    == [cable(c, :power), circuit(distro, 2), inside(distro, :power)]
}

test "a chain runs from the source, and on through the lamps that follow" {
  rig = small_rig.build()
  expect chain(rig, b, :control).map(inlet => inlet.device) == [splitter, a, b, c]
  expect chain(rig, b, :power).map(inlet => inlet.device) == [distro, b]
  expect chain(rig, splitter, :control).map(inlet => inlet.device) == [splitter]
}

test "linked power comes through the lamps' cables, and not their fuses" {
  var rig = small_rig.build()
  for (from, to) in [(c, b), (b, a), (a, splitter)] { link(edit rig, from, to) }
  expect route(rig, inside(a, :power))[..5] == [
    inside(a, :power),
    cable(a, :power),
    cable(b, :power),
    cable(c, :power),
    inside(distro, :power),
  ]
  expect chain(rig, b, :power).map(inlet => inlet.device) == [distro, c, b, a, splitter]
}

test "a box's outputs are listed by circuit, and a lamp has none beyond its chains" {
  var rig = small_rig.build()
  expect branches(rig, a, :control) == [] and branches(rig, splitter, :power) == []
  fed = [a, b, c, d].map(device => Inlet { device, line: :power })
  expect branches(rig, distro, :power) == [Branches { circuit: none, inlets: fed }]
  rig.set_circuits(distro, 4)
  expect branches(rig, distro, :power).map(it => it.inlets.size) == [3, 1, 0, 0]
  spare = rig.add(:splitter, "Spare")
  expect branches(rig, spare, :control) == []
}

test "a route stops at a cable whose source isn't known" {
  var rig = small_rig.build()
  rig.unplug(Inlet { device: b, line: :control })
  expect route(rig, cable(c, :control)) == [cable(c, :control), cable(b, :control)]
}

test "a chain can't be plugged back into itself" {
  var rig = small_rig.build()
  rig.unplug(Inlet { device: splitter, line: :control })
  expect join(edit rig, c, splitter) fails :makes_loop
  rig.unplug(Inlet { device: distro, line: :power })
  expect join(edit rig, distro, distro) fails :makes_loop
}

test "the cables that are shown before a device are those that the diagnosis follows" (
  additions: small_rig.Additions,
) {
  rig = small_rig.grow(additions)
  for own in rig.devices.keys().flat_map(id => rig.inlets(id)) {
    followed = route(rig, cable(own.device, own.line))
      .filter(step => step.part == :cable and step.line == own.line)
    expect chain(rig, own.device, own.line)[..followed.size]
      == followed.reversed().map(step => step.inlet())
  }
}
