// Adds devices that are already cabled, as a caller describes them: "six washes off the splitter,
// all on the second distro".
import unicode
import ./devices { CircuitCount, DeviceId, Kind, Line, Outlet }
import ./rig { Refusal, Rig }

// DMX allows 32 devices on one chain.
pub type Count = Int where 1 <= it <= 32, "Enter a number from 1 to 32."

// Lamps are chained one after another from `control_from`, and in groups of `per_feed` for power.
// The first of each group takes a socket of `power_from`. `circuits` is how many a new distro has.
pub data Batch {
  kind: Kind,
  name: Text,
  count: Count = 1,
  per_feed: Count = 1,
  circuits: CircuitCount = 1,
  control_from: Source? = none,
  power_from: Source? = none,
}

// A device to feed others from, or one of its circuits.
pub data Source { device: DeviceId, circuit: Int? = none }

// Any socket of this device will do.
pub fn Source.new(device: DeviceId) -> Source { Source { device } }

pub data TooFewOutlets { source: Source, free: Int }

pub fn Source.free_outlets(self, rig: Rig, line: Line) -> List<Outlet> {
  @outlets(rig, line).filter(outlet => rig.fed_by(outlet) is none)
}

// There are none if it has gone, as it may have by another tab's change.
fn Source.outlets(self, rig: Rig, line: Line) -> List<Outlet> {
  if not rig.devices.has(@device) { return [] }
  rig.outlets(@device)
    .filter(it => rig.line(it) == line and (@circuit is none or rig.circuit_of(it) == @circuit))
}

// Returns the sources that have a free socket for this line. Links come last, since there are so
// many.
pub fn sources(rig: Rig, line: Line) -> List<Source> {
  rig.devices.keys().sorted_by(id => line == :power and rig.kind(id) == :lamp).flat_map(device => {
    free = rig.free_outlets(device, line)
    var found: List<Source> = if free.is_empty() { [] } else { [Source(device)] }
    for circuit in Set.of(free.filter_map(it => rig.circuit_of(it))) {
      found.push(Source { device, circuit })
    }

    found
  })
}

// Returns the last of the new devices. If any of them can't be added, none is.
pub fn add(edit rig: Rig, batch: Batch) -> DeviceId {
  claim if fails { identical(rig, old rig) }

  // Nothing that has been entered is lost, renamed or unplugged.
  claim every id, device in old rig.devices { rig.devices.get(id) == device }
  claim every inlet, outlet in old rig.cables { rig.cables.get(inlet) == outlet }

  var draft = rig, added = List<DeviceId>()
  for name in names(rig, batch) {
    device = draft.add(batch.kind, name)
    if batch.kind == :distro { draft.set_circuits(device, batch.circuits) }
    for inlet in draft.inlets(device) {
      source = batch.source(inlet.line, added) else continue
      if source.outlets(rig, inlet.line).is_empty() and not added.has(source.device) {
        fail Refusal.no_such_socket
      }

      outlet = source.free_outlets(draft, inlet.line).first()
        else fail TooFewOutlets { source, free: source.free_outlets(rig, inlet.line).size }

      draft.plug(outlet, inlet)
    }

    added.push(device)
  }

  rig = draft
  added[added.size - 1]
}

// Returns what feeds the next device, after those that have been `added`.
fn Batch.source(self, line: Line, added: [DeviceId]) -> Source? {
  (first_source, starts_a_chain) = match line {
    :control => (@control_from, added.is_empty())
    :power => (@power_from, added.size % @per_feed == 0)
  }

  if starts_a_chain { first_source } else { Source(added[added.size - 1]) }
}

// Several devices are numbered, skipping any number that's in use.
fn names(rig: Rig, batch: Batch) -> List<Text> {
  stem = unicode.trim(batch.name)
  if stem.is_empty() { fail Refusal.blank_name }
  if batch.count == 1 and rig.find("{stem} 1") is none { return [stem] }

  var found = List<Text>(), number = 1
  while found.size < batch.count {
    if rig.find("{stem} {number}") is none { found.push("{stem} {number}") }
    number += 1
  }

  found
}
