// What a caller can report, and what it means for some faults to explain a report.
import ./behavior
import ./devices { DeviceId }
import ./rig { Rig }
import ./routes { Connection, inside, route }

pub table Status | label: Str     | meaning: Str {
  working        | "Working"      | "It follows the desk."
  unresponsive   | "Unresponsive" | "It has power, but it ignores the desk."
  unpowered      | "Unpowered"    | "Its display or power light is dark."
}

// The result of testing one connection.
pub data Reading { at: Connection, is_live: Bool }

pub type Finding = mark(DeviceId, Status) | tested(Reading)

// These three functions say how a rig behaves when the connections in `broken` have failed. They
// are what the diagnosis is proved against, and the page never runs them.
pub spec fn is_dead(rig: Rig, broken: [Connection], connection: Connection) -> Bool {
  any fault in broken { route(rig, connection).has(fault) }
}

pub spec fn status_of(rig: Rig, broken: [Connection], device: DeviceId) -> Status {
  if is_dead(rig, broken, inside(device, :power)) { return :unpowered }
  if is_dead(rig, broken, inside(device, :control)) { :unresponsive } else { :working }
}

pub spec fn explains(rig: Rig, broken: [Connection], finding: Finding) -> Bool {
  match finding {
    :mark(device, status) => status_of(rig, broken, device) == status
    :tested(reading) => is_dead(rig, broken, reading.at) != reading.is_live
  }
}

// Whether a fault here would put out something that the finding says is live.
pub spec fn clears(rig: Rig, finding: Finding, fault: Connection) -> Bool {
  match finding {
    :mark(device, :working) => status_of(rig, [fault], device) != :working
    :mark(device, :unresponsive) => status_of(rig, [fault], device) == :unpowered
    :mark(_, :unpowered) => false
    :tested(reading) => reading.is_live and is_dead(rig, [fault], reading.at)
  }
}

// What one finding shows. Everything in `sound` is good. If it found something dead, then at least
// one of the `blamed` is broken.
pub data Evidence { sound: List<Connection> = [], blamed: List<Connection>? = none }

pub fn Finding.evidence(self, rig: Rig) -> Evidence {
  claim every it: Connection { result.sound.has(it) == clears(rig, self, it) }
  claim (result.blamed is not none) == @is_trouble()
  claim if result.blamed is some(blamed) {
    blamed.all_distinct(it => it) and every it: Connection {
      explains(rig, [it], self) == (blamed.has(it) and not clears(rig, self, it))
    }
  }

  match self {
    :mark(device, status) => {
      (power, control) = (route(rig, inside(device, :power)), route(rig, inside(device, :control)))
      match status {
        :working => Evidence { sound: power + control }
        :unresponsive => Evidence { sound: power, blamed: control }
        :unpowered => Evidence { blamed: power }
      }
    }
    :tested(reading) if reading.is_live => Evidence { sound: route(rig, reading.at) }
    :tested(reading) => Evidence { blamed: route(rig, reading.at) }
  }
}

// Whether this could be the only fault.
pub fn Evidence.allows(self, fault: Connection) -> Bool {
  not @sound.has(fault) and (@blamed?.has(fault) else true)
}

pub fn Finding.is_trouble(self) -> Bool {
  match self {
    :mark(_, status) => status != :working
    :tested(reading) => not reading.is_live
  }
}

// Returns the very connection that this says is dead, though the fault may be anywhere before it.
pub fn Finding.found_dead(self) -> Connection? {
  match self {
    :mark(_, :working) => none
    :mark(device, :unresponsive) => inside(device, :control)
    :mark(device, :unpowered) => inside(device, :power)
    :tested(reading) => if reading.is_live { none } else { reading.at }
  }
}

pub fn Finding.device(self) -> DeviceId {
  match self {
    :mark(device, _) => device
    :tested(reading) => reading.at.device
  }
}

// Some readings settle the status of a lamp or a splitter, and are kept as its mark.
pub fn Reading.as_finding(self, rig: Rig) -> Finding {
  // Whatever is broken, the finding says no more and no less than the reading.
  claim every broken: List<Connection> {
    explains(rig, broken, result) == (is_dead(rig, broken, @at) != @is_live)
  } by {
    behavior.when_a_device_is_dead(rig, broken, @at.device)
  }

  device = @at.device
  if rig.kind(device).can_be_marked() {
    if @is_live and @at == inside(device, :control) { return :mark(device, :working) }
    if not @is_live and @at == inside(device, :power) { return :mark(device, :unpowered) }
  }

  :tested(self)
}

pub fn live_at(at: Connection) -> Finding { :tested(Reading { at, is_live: true }) }
pub fn dead_at(at: Connection) -> Finding { :tested(Reading { at, is_live: false }) }
