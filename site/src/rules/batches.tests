import ./routes { chain }
import ./small_rig { c, d, distro, mains }

test "lamps are chained for control, and fed separately for power" {
  var rig = small_rig.build()
  second = add(edit rig, Batch { kind: :lamp, name: "Cyc", count: 2, control_from: c })
  third =
    add(edit rig, Batch { kind: :lamp, name: "Cyc ", control_from: second, power_from: distro })
  expect chain(rig, third, :control).map(inlet => rig.name(inlet.device))
    == ["Splitter", "A", "B", "C", "Cyc 1", "Cyc 2", "Cyc 3"]
  expect chain(rig, third, :power).map(inlet => rig.name(inlet.device)) == ["Distro", "Cyc 3"]
}

test "a batch that runs out of outlets adds nothing" {
  var rig = small_rig.build()
  expect add(edit rig, Batch {
    kind: :lamp,
    name: "Cyc",
    count: 5,
    power_from: mains,
  }) fails TooFewOutlets { name: "Mains", free: 4 }

  expect add(edit rig, Batch { kind: :lamp, name: " ", count: 2 }) fails Refusal.blank_name
  expect rig == small_rig.build()
}

test "a source that's gone isn't taken for the new device that gets its id" {
  var rig = small_rig.build()
  rig.remove(d)
  expect add(edit rig, Batch {
    kind: :lamp,
    name: "Cyc",
    control_from: d,
  }) fails Refusal.no_such_socket
}

test "whichever device has gone, a batch that's fed from it is refused for that" (count: Count) {
  var rig = small_rig.build()
  gone = each(0..8)
  rig.remove(gone)
  var batch = Batch { kind: each(Kind.lamp, :splitter), name: "New", count }
  if each(true, false) { batch.control_from = gone } else { batch.power_from = gone }
  expect add(edit rig, batch) fails Refusal.no_such_socket
}
