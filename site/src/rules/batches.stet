// Adds devices that are already cabled, as a caller describes them: "six washes off the splitter,
// all on the second distro".
import unicode
import ./devices { DeviceId, Kind }
import ./rig { Refusal, Rig }

// DMX allows 32 devices on one chain.
pub type Count = Int where 1 <= it <= 32, "Enter a number from 1 to 32."

// Lamps are chained one after another from `control_from`, and each has its own power cable.
pub data Batch {
  kind: Kind,
  name: Text,
  count: Count = 1,
  control_from: DeviceId? = none,
  power_from: DeviceId? = none,
}

pub data TooFewOutlets { name: Text, free: Int }

// Returns the last of the new devices. If any of them can't be added, none is.
pub fn add(edit rig: Rig, batch: Batch) -> DeviceId {
  claim if fails { identical(rig, old rig) }

  // Nothing that has been entered is lost, renamed or unplugged.
  claim every id, device in old rig.devices { rig.devices.get(id) == device }
  claim every inlet, outlet in old rig.cables { rig.cables.get(inlet) == outlet }

  var draft = rig, added = List<DeviceId>()
  for name in names(rig, batch) {
    device = draft.add(batch.kind, name)
    for inlet in draft.inlets(device) {
      wanted = if inlet.line == :power {
        batch.power_from
      } else {
        added.last() else batch.control_from
      }

      source = wanted else continue
      if not (rig.devices.has(source) or added.has(source)) { fail Refusal.no_such_socket }
      outlet = draft.free_outlets(source, inlet.line).first() else fail TooFewOutlets {
        name: rig.name(source),
        free: rig.free_outlets(source, inlet.line).size,
      }

      draft.plug(outlet, inlet)
    }

    added.push(device)
  }

  rig = draft
  added[added.size - 1]
}

// Several devices are numbered, skipping any number that's in use.
fn names(rig: Rig, batch: Batch) -> List<Text> {
  stem = unicode.trim(batch.name)
  if stem.is_empty() { fail Refusal.blank_name }
  if batch.count == 1 and rig.find("{stem} 1") is none { return [stem] }

  var found = List<Text>(), number = 1
  while found.size < batch.count {
    if rig.find("{stem} {number}") is none { found.push("{stem} {number}") }
    number += 1
  }

  found
}
