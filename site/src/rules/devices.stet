// The kinds of equipment in a rig, and the sockets that each has.

pub table Line | label: Str {
  control      | "Control"
  power        | "Power"
}

// A device's output sockets are numbered from 1, with those for control first. So a lamp's Thru is
// 1, and its Link is 2.
pub table Kind | label: Str | control_outlets: Int | power_outlets: Int {
  lamp         | "Lamp"     | 1                    | 1
  splitter     | "Splitter" | 8                    | 0
  desk         | "Desk"     | 4                    | 0
  distro       | "Distro"   | 0                    | 12
  mains        | "Mains"    | 0                    | 6
}

pub fn Kind.outlets(self) -> Int { @control_outlets + @power_outlets }

pub fn Kind.outlets_for(self, line: Line) -> Int {
  if line == :control { @control_outlets } else { @power_outlets }
}

// Returns the number of its first output socket for this line.
pub fn Kind.first_outlet(self, line: Line) -> Int {
  if line == :control { 1 } else { @control_outlets + 1 }
}

// Returns the line that one of its output sockets carries.
pub fn Kind.carries(self, socket: Int) -> Line {
  if socket <= @control_outlets { :control } else { :power }
}

// Whether it has an output socket for this line.
pub fn Kind.gives(self, line: Line) -> Bool { @outlets_for(line) > 0 }

// Whether it has an input socket for this line. No device has two.
pub fn Kind.takes(self, line: Line) -> Bool {
  match self {
    :lamp | :splitter => true
    :distro => line == :power
    :desk | :mains => false
  }
}

// Whether it can be working, unresponsive or unpowered. The others don't follow the desk.
pub fn Kind.can_be_marked(self) -> Bool { self is :lamp | :splitter }

pub type DeviceId = Int

// These are the numbers of circuits that can share a distro's sockets evenly.
pub const circuit_counts: List<CircuitCount> = [1, 2, 3, 4, 6, 12]
pub type CircuitCount = Int where it is 1 | 2 | 3 | 4 | 6 | 12

pub data Device { name: Text, kind: Kind, circuits: CircuitCount = 1 }
  where kind == :distro or circuits == 1

// Whether it has a circuit of this number. A lone circuit doesn't count, since it has no breaker
// but the main one.
pub fn Device.has_circuit(self, number: Int) -> Bool { @circuits > 1 and 1 <= number <= @circuits }

// Returns the number of the circuit that an output socket is on.
pub fn Device.circuit_of(self, socket: Int) -> Int? {
  if @circuits == 1 { none } else { (socket - 1) / (@kind.power_outlets / @circuits) + 1 }
}

// An input socket.
pub data Inlet { device: DeviceId, line: Line }

// An output socket. They're numbered from 1, as on the device's panel.
pub data Outlet { device: DeviceId, number: Int }
