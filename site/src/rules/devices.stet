// The kinds of equipment in a rig, and the sockets that each has.

pub table Line | label: Str {
  control      | "Control"
  power        | "Power"
}

// A device has `outlets` output sockets, which all carry the line that it `gives`.
pub table Kind | label: Str | gives: Line | outlets: Int {
  lamp         | "Lamp"     | :control    | 1
  splitter     | "Splitter" | :control    | 8
  desk         | "Desk"     | :control    | 4
  distro       | "Distro"   | :power      | 12
  mains        | "Mains"    | :power      | 6
}

// Whether it has an input socket for this line. No device has two.
pub fn Kind.takes(self, line: Line) -> Bool {
  match self {
    :lamp | :splitter => true
    :distro => line == :power
    :desk | :mains => false
  }
}

pub type DeviceId = Int
pub data Device { name: Text, kind: Kind }

// An input socket.
pub data Inlet { device: DeviceId, line: Line }

// An output socket. They're numbered from 1, as on the device's panel.
pub data Outlet { device: DeviceId, number: Int }
