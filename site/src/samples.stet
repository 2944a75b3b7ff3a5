// Calls to try the page on. All but the last are from one small theater.
import ./rules/batches { Batch, Source }
import ./rules/calls { Call }
import ./rules/devices { DeviceId }
import ./rules/findings { Status }
import ./rules/rig { Rig }

pub table Sample | title: Str {
  washes_out     | "The washes have stopped answering"
  half_dark      | "Half the stage is dark"
  no_power       | "The back truss has no power"
  two_faults     | "Two things at once"
  tripped        | "A circuit has tripped"
}

pub fn Sample.call(self) -> Call {
  var call = Call { rig: if self == :tripped { pars() } else { theater() } }
  if self != :tripped { mark(edit call, "Front", 1, 6, :working) }
  match self {
    :washes_out => mark(edit call, "Wash", 4, 6, :unresponsive)
    :half_dark => {
      mark(edit call, "Wash", 1, 6, :unresponsive)
      mark(edit call, "Back", 1, 5, :unresponsive)
    }
    :no_power => mark(edit call, "Back", 2, 4, :unpowered)
    :two_faults => {
      mark(edit call, "Wash", 5, 6, :unresponsive)
      mark(edit call, "Back", 2, 2, :unpowered)
    }
    :tripped => {
      mark(edit call, "Par", 1, 3, :working)
      mark(edit call, "Par", 4, 6, :unpowered)
      mark(edit call, "Par", 7, 9, :working)
    }
  }

  call
}

// A new call starts with the two things that every rig has.
pub fn blank() -> Call {
  var rig = Rig()
  add(edit rig, Batch { kind: :desk, name: "Desk" })
  add(edit rig, Batch { kind: :mains, name: "Mains" })
  Call { rig }
}

fn theater() -> Rig {
  var rig = Rig()
  desk = add(edit rig, Batch { kind: :desk, name: "Desk" })
  mains = add(edit rig, Batch { kind: :mains, name: "Mains" })
  add_truss(edit rig, "Front", 6, desk, mains)
  splitter = add(edit rig, Batch {
    kind: :splitter,
    name: "Splitter",
    control_from: Source(desk),
    power_from: Source(mains),
  })

  add_truss(edit rig, "Wash", 6, splitter, mains)
  add_truss(edit rig, "Back", 5, splitter, mains)
  rig
}

fn pars() -> Rig {
  var rig = Rig()
  desk = add(edit rig, Batch { kind: :desk, name: "Desk" })
  mains = add(edit rig, Batch { kind: :mains, name: "Mains" })
  distro =
    add(edit rig, Batch { kind: :distro, name: "Distro", circuits: 4, power_from: Source(mains) })
  add(edit rig, Batch {
    kind: :lamp,
    name: "Par",
    count: 9,
    control_from: Source(desk),
    power_from: Source(distro),
  })

  rig
}

fn add_truss(
  edit rig: Rig,
  name: Str,
  count: batches.Count,
  controller: DeviceId,
  mains: DeviceId,
) {
  distro = add(edit rig, Batch { kind: :distro, name: "{name} distro", power_from: Source(mains) })
  add(edit rig, Batch {
    kind: :lamp,
    name,
    count,
    control_from: Source(controller),
    power_from: Source(distro),
  })
}

fn add(edit rig: Rig, batch: Batch) -> ignorable DeviceId {
  batches.add(edit rig, batch) catch _ { panic("a sample breaks the rig's rules") }
}

fn mark(edit call: Call, truss: Str, first: Int, last: Int, status: Status) {
  for number in first..=last {
    call.record(:mark(call.rig.find("{truss} {number}") else panic("no such lamp"), status))
  }
}
