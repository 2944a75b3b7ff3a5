// The rig that the rules' tests share.
//
//     Desk ─ Splitter ─ A ─ B ─ C     Mains ─ Splitter
//                     └ D                   └ Distro ─ A, B, C and D
import ./devices { DeviceId, Inlet, Kind, circuit_counts }
import ./rig { Rig }

pub const desk = 0
pub const splitter = 1
pub const mains = 2
pub const distro = 3
pub const a = 4
pub const b = 5
pub const c = 6
pub const d = 7

pub fn build() -> Rig {
  var rig = Rig()
  for kind in [Kind.desk, :splitter, :mains, :distro] { _ = rig.add(kind, kind.label) }
  for name in ["A", "B", "C", "D"] { _ = rig.add(:lamp, name) }
  for (from, to) in [(desk, splitter), (splitter, a), (a, b), (b, c), (splitter, d)] {
    join(edit rig, from, to)
  }

  for to in [splitter, distro] { join(edit rig, mains, to) }
  for to in [a, b, c, d] { join(edit rig, distro, to) }
  rig
}

pub const near = 8
pub const far = 9

// Adds a lamp on the desk and one on the splitter. Both have power of their own, so they outlast
// the mains.
pub fn with_near_and_far() -> Rig {
  var rig = build()
  for name in ["Near", "Far"] { _ = rig.add(:lamp, name) }
  join(edit rig, desk, near)
  join(edit rig, splitter, far)
  rig
}

// Runs a cable from the first free outlet of `from`. From a lamp, that's its Thru.
pub fn join(edit rig: Rig, from: DeviceId, to: DeviceId) {
  line = rig.kind(from).carries(1)
  rig.plug(rig.free_outlets(from, line)[0], Inlet { device: to, line })
}

// Moves a device's power cable to a lamp's Link.
pub fn link(edit rig: Rig, lamp: DeviceId, to: DeviceId) {
  rig.unplug(Inlet { device: to, line: :power })
  rig.plug(rig.free_outlets(lamp, :power)[0], Inlet { device: to, line: :power })
}

// A generated u8 chooses among however many items there are.
pub fn pick<T: Copy>(items: [T], choice: u8) -> T { items[Int(choice) % items.size] }

// Returns the devices that can be marked.
pub fn fixtures(rig: Rig) -> List<DeviceId> {
  rig.devices.keys().filter(id => rig.kind(id).can_be_marked())
}

// A device to add, and which of the free outlets feed it. One choice leaves an inlet empty.
// `circuits` chooses their number for the newest distro, which may be this device. `linked` may
// choose an older device to take its power from this one's Link.
pub data Addition { kind: Kind, control: u8, power: u8, circuits: u8, linked: u8? }
pub type Additions = List<Addition> where it.size <= 8

pub fn grow(additions: [Addition]) -> Rig {
  var rig = build()
  for index, addition in additions {
    device = rig.add(addition.kind, "Device {index}")
    for inlet in rig.inlets(device) {
      sources = rig.devices.keys().filter(id => id != device)
      free = sources.flat_map(id => rig.free_outlets(id, inlet.line).chunks(1).first() else [])
      choice = if inlet.line == :control { addition.control } else { addition.power }
      if free.get(Int(choice) % (free.size + 1)) is some(outlet) { rig.plug(outlet, inlet) }
    }

    if addition.kind == :lamp and addition.linked is some(choice) {
      outlet = rig.free_outlets(device, :power)[0]
      targets = rig.devices.keys()
        .flat_map(id => rig.inlets(id))
        .filter(inlet => inlet.line == :power and not rig.would_loop(outlet, inlet))
      link(edit rig, device, pick(targets, choice).device)
    }

    newest = rig.devices.keys().last_where(id => rig.kind(id) == :distro) else distro
    rig.set_circuits(newest, pick(circuit_counts, addition.circuits))
  }

  rig
}
