// The kinds of equipment in a rig, and the sockets that each has.

pub table Line | label: Str {
  control      | "Control"
  power        | "Power"
}

// A device has `outlets` output sockets, which carry the line that it `gives`, except for a
// lamp's Link.
pub table Kind | label: Str | gives: Line | outlets: Int {
  lamp         | "Lamp"     | :control    | 2
  splitter     | "Splitter" | :control    | 8
  desk         | "Desk"     | :control    | 4
  distro       | "Distro"   | :power      | 12
  mains        | "Mains"    | :power      | 6
}

// Returns the number of a lamp's output for this line. Those are its Thru and its Link.
pub table lamp_socket(line: Line) -> Int {
  :control => 1
  :power   => 2
}

// Returns the line that one of its output sockets carries.
pub fn Kind.carries(self, socket: Int) -> Line {
  if self == :lamp and socket == lamp_socket(:power) { :power } else { @gives }
}

// Whether it has an input socket for this line. No device has two.
pub fn Kind.takes(self, line: Line) -> Bool {
  match self {
    :lamp | :splitter => true
    :distro => line == :power
    :desk | :mains => false
  }
}

// Whether it can be working, unresponsive or unpowered. The others don't follow the desk.
pub fn Kind.can_be_marked(self) -> Bool { self is :lamp | :splitter }

pub type DeviceId = Int

// These are the numbers of circuits that can share a distro's sockets evenly.
pub const circuit_counts: List<CircuitCount> = [1, 2, 3, 4, 6, 12]
pub type CircuitCount = Int where it is 1 | 2 | 3 | 4 | 6 | 12

pub data Device { name: Text, kind: Kind, circuits: CircuitCount = 1 }
  where kind == :distro or circuits == 1

// Whether it has a circuit of this number. A lone circuit doesn't count, since it has no breaker
// but the main one.
pub fn Device.has_circuit(self, number: Int) -> Bool { @circuits > 1 and 1 <= number <= @circuits }

// Returns the number of the circuit that an output socket is on.
pub fn Device.circuit_of(self, socket: Int) -> Int? {
  if @circuits == 1 { none } else { (socket - 1) / (@kind.outlets / @circuits) + 1 }
}

// An input socket.
pub data Inlet { device: DeviceId, line: Line }

// An output socket. They're numbered from 1, as on the device's panel.
pub data Outlet { device: DeviceId, number: Int }
