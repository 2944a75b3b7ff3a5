import ./small_rig { Additions }

fn out(device: DeviceId, number: Int) -> Outlet { Outlet { device, number } }
fn control_in(device: DeviceId) -> Inlet { Inlet { device, line: :control } }

test "a socket takes a second plug only once the first is out" {
  var rig = Rig()
  (desk, left, right) = (rig.add(:desk, "Desk"), rig.add(:lamp, "Left"), rig.add(:lamp, "Right"))
  rig.plug(out(desk, 1), control_in(left))
  expect rig.plug(out(desk, 1), control_in(right)) fails :socket_taken
  expect rig.plug(out(desk, 2), control_in(left)) fails :socket_taken
  rig.unplug(control_in(left))
  rig.plug(out(desk, 1), control_in(right))
  expect rig.fed_by(out(desk, 1)) == control_in(right)
  expect rig.free_outlets(desk, :control).map(outlet => outlet.number) == [2, 3, 4]
}

test "a cable needs two real sockets of the same line" {
  var rig = Rig()
  (desk, mains, lamp) = (rig.add(:desk, "Desk"), rig.add(:mains, "Mains"), rig.add(:lamp, "Lamp"))
  expect rig.plug(out(mains, 1), control_in(lamp)) fails :no_such_socket
  expect rig.plug(out(desk, 0), control_in(lamp)) fails :no_such_socket
  expect rig.plug(out(desk, 5), control_in(lamp)) fails :no_such_socket
  expect rig.plug(out(lamp, 1), control_in(desk)) fails :no_such_socket
}

test "a lamp's Thru carries only control, and its Link only power" {
  var rig = Rig()
  (lamp, other) = (rig.add(:lamp, "Lamp"), rig.add(:lamp, "Other"))
  power_in = Inlet { device: other, line: :power }
  expect rig.plug(out(lamp, each(1, 3)), power_in) fails :no_such_socket
  expect rig.plug(out(lamp, 2), control_in(other)) fails :no_such_socket
  rig.plug(out(lamp, 2), power_in)
  expect rig.free_outlets(lamp, :power) == [] and rig.free_outlets(lamp, :control) == [out(lamp, 1)]
}

test "what a removed lamp fed takes its socket" {
  var rig = Rig()
  (desk, left, right) = (rig.add(:desk, "Desk"), rig.add(:lamp, "Left"), rig.add(:lamp, "Right"))
  rig.plug(out(desk, 3), control_in(left))
  rig.plug(out(left, 1), control_in(right))
  rig.remove(left)
  expect rig.cables.size == 1 and rig.fed_by(out(desk, 3)) == control_in(right)
  expect rig.add(:lamp, "New") != right and rig.name(right) == "Right"
}

test "of several things that a removed box fed, only the one in its lowest socket is joined" {
  (top_kind, box_kind, line) =
    each((Kind.desk, Kind.splitter, Line.control), (Kind.mains, Kind.distro, Line.power))
  var rig = Rig()
  (top, box) = (rig.add(top_kind, "Top"), rig.add(box_kind, "Box"))
  rig.plug(out(top, 2), Inlet { device: box, line })
  for socket in [7, 3, 5] {
    lamp = rig.add(:lamp, "Lamp {socket}")
    rig.plug(out(box, socket), Inlet { device: lamp, line })
  }

  rig.remove(box)
  expect rig.cables.size == 1 and rig.fed_by(out(top, 2))?.device == rig.find("Lamp 3")
}

test "removing a device is the same as moving its plugs by hand" (additions: Additions) {
  before = small_rig.grow(additions)
  for id in before.devices.keys() {
    var by_hand = copy before, removed = copy before
    for inlet in before.inlets(id) { by_hand.unplug(inlet) }
    for outlet in before.outlets(id) {
      fed = before.fed_by(outlet) else continue
      by_hand.unplug(fed)
      source = before.cables.get(Inlet { device: id, line: fed.line }) else continue
      if by_hand.fed_by(source) is none { by_hand.plug(source, fed) }
    }

    removed.remove(id)
    expect removed.cables == by_hand.cables
    expect removed.devices.keys() == before.devices.keys().filter(other => other != id)
  }
}

test "a name is trimmed, and can't be blank, long or another device's" {
  var rig = Rig()
  (spot, wash) = (rig.add(:lamp, " Spot "), rig.add(:lamp, "Wash"))
  expect rig.add(:lamp, "  ") fails :blank_name
  expect rig.add(:lamp, "x".repeat(25)) fails :long_name
  expect rig.rename(wash, "SPOT") fails :name_taken("Spot")
  rig.rename(spot, "SPOT")
  expect rig.devices.values().map(device => device.name) == ["SPOT", "Wash"]
}

test "a chain can run through every device, in any order, but can't be closed" {
  size = each(1..=5)
  (line, socket) = each((Line.control, 1), (Line.power, 2))
  var rig = Rig()
  for number in 0..size { _ = rig.add(:lamp, "Lamp {number}") }

  // Of the cables that would make a ring, this one is left until last.
  last = each(0..size)
  for from in 0..size {
    if from != last {
      rig.plug(out(from, socket), Inlet { device: (from + 1) % size, line })
    }
  }

  closing = Inlet { device: (last + 1) % size, line }
  expect rig.possible_sources(closing).is_empty()
    and rig.possible_targets(out(last, socket)).is_empty()
  expect rig.plug(out(last, socket), closing) fails :makes_loop
}
