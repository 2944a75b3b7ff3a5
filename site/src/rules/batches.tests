import ./devices { Inlet, circuit_counts }
import ./routes { chain }
import ./small_rig { c, d, distro, mains, pick }

test "lamps are chained for control, and fed separately for power" {
  var rig = small_rig.build()
  second = add(edit rig, Batch { kind: :lamp, name: "Cyc", count: 2, control_from: Source(c) })
  third = add(edit rig, Batch {
    kind: :lamp,
    name: "Cyc ",
    control_from: Source(second),
    power_from: Source(distro),
  })

  expect chain(rig, third, :control).map(inlet => rig.name(inlet.device))
    == ["Splitter", "A", "B", "C", "Cyc 1", "Cyc 2", "Cyc 3"]
  expect chain(rig, third, :power).map(inlet => rig.name(inlet.device)) == ["Distro", "Cyc 3"]
}

test "a batch that runs out of outlets adds nothing" {
  var rig = small_rig.build()
  expect add(edit rig, Batch {
    kind: :lamp,
    name: "Cyc",
    count: 5,
    power_from: Source(mains),
  }) fails TooFewOutlets { source: Source { device: mains, circuit: none }, free: 4 }

  expect add(edit rig, Batch { kind: :lamp, name: " ", count: 2 }) fails Refusal.blank_name
  expect rig == small_rig.build()
}

test "a source that's gone isn't taken for the new device that gets its id" {
  var rig = small_rig.build()
  rig.remove(d)
  expect add(edit rig, Batch {
    kind: :lamp,
    name: "Cyc",
    control_from: Source(d),
  }) fails Refusal.no_such_socket
}

test "whichever device has gone, a batch that's fed from it is refused for that" (count: Count) {
  var rig = small_rig.build()
  gone = each(0..8)
  rig.remove(gone)
  var batch = Batch { kind: each(Kind.lamp, :splitter), name: "New", count }
  if each(true, false) {
    batch.control_from = Source(gone)
  } else {
    batch.power_from = Source(gone)
  }

  expect add(edit rig, batch) fails Refusal.no_such_socket
}

fn power_source(rig: Rig, device: DeviceId) -> Outlet? {
  rig.cables.get(Inlet { device, line: :power })
}

test "the first lamp of each group takes a socket, and the others the Link before them" (
  count: Count,
  per_feed: Count,
  choices: (u8, u8),
) {
  var rig = small_rig.build()
  circuits = pick(circuit_counts, choices.0)
  rig.set_circuits(distro, circuits)

  // A to D are in the distro's first four sockets, and 0 stands for any circuit.
  (chosen, share) = (if circuits == 1 { 0 } else { Int(choices.1) % (circuits + 1) }, 12 / circuits)
  free = List
    .filled_by(8, i => i + 5)
    .filter(it => chosen == 0 or (chosen - 1) * share < it <= chosen * share)
  source = Source { device: distro, circuit: if chosen == 0 { none } else { chosen } }
  batch = Batch { kind: :lamp, name: "Cyc", count, per_feed, power_from: source }
  if free.size * per_feed < count {
    expect add(edit rig, batch) fails TooFewOutlets { source, free: free.size }

    return
  }

  first = add(edit rig, batch) - count + 1
  for i in 0..count {
    expect power_source(rig, first + i)
      == if i % per_feed == 0 {
        Outlet { device: distro, number: free[i / per_feed] }
      } else {
        Outlet { device: first + i - 1, number: 2 }
      }
  }
}

test "a Link takes one group, and a circuit that's gone takes none" {
  var rig = small_rig.build()
  batch = Batch { kind: :lamp, name: "Cyc", count: 3, per_feed: 3, power_from: Source(d) }
  expect add(edit rig, Batch { ..batch, count: 4 }) fails TooFewOutlets {
    source: Source { device: d, circuit: none },
    free: 1,
  }

  expect add(edit rig, Batch {
    ..batch,
    power_from: Source { device: distro, circuit: 2 },
  }) fails Refusal.no_such_socket

  last = add(edit rig, batch)
  expect chain(rig, last, :power).map(inlet => rig.name(inlet.device))
    == ["Distro", "D", "Cyc 1", "Cyc 2", "Cyc 3"]
}
