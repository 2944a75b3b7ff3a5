// The words that support staff read, and say to a caller.
import ./rules/advice { Certainty, Impasse }
import ./rules/batches { Source, TooFewOutlets }
import ./rules/calls { Call }
import ./rules/devices { Kind, Line, Outlet }
import ./rules/diagnosis { Verdict }
import ./rules/findings { Finding, Reading }
import ./rules/leads
import ./rules/rig { Refusal, Rig, max_name_length }
import ./rules/routes { Connection }

// What goes beside a named fault, wherever it's shown.
pub table doubt(certainty: Certainty) -> Str? {
  :confirmed   => none
  :unconfirmed => "Not confirmed"
}

pub fn connection(rig: Rig, at: Connection) -> Text {
  name = rig.name(at.device)
  if at.part is :circuit(number) { return "Circuit {number} breaker in {name}" }
  if at.part == :inside { return "{inner_part(rig.kind(at.device), at.line)} {name}" }
  source = rig.cables.get(at.inlet()) else return "{at.line.label} feed to {name}"
  "{at.line.label} cable from {rig.name(source.device)} to {name}"
}

table inner_part(kind: Kind, line: Line) -> Str {
  :desk     | _        => "Output of"
  :mains    | _        => "Supply at"
  :distro   | _        => "Breaker in"
  _         | :power   => "Fuse in"
  :lamp     | :control => "Address or receiver of"
  :splitter | :control => "Receiver in"
}

pub fn outlet(rig: Rig, socket: Outlet) -> Text {
  if rig.is_link(socket) { return "Link" }
  if rig.kind(socket.device) == :lamp { "Thru" } else { "Out {socket.number}" }
}

// A choice in the form that adds devices.
pub fn source(rig: Rig, from: Source, line: Line) -> Text {
  name = rig.name(from.device)
  if rig.kind(from.device) == :lamp and line == :power { return "{name}, Link" }
  part = from.circuit.map(number => ", circuit {number}") else ""
  "{name}{part} ({from.free_outlets(rig, line).size} free)"
}

pub fn shortage(rig: Rig, lack: TooFewOutlets) -> Text {
  part = lack.source.circuit.map(number => "Circuit {number} of ") else ""
  "{part}{rig.name(lack.source.device)} has only {lack.free.with_noun("free socket", "free sockets")}, and a socket holds one plug."
}

pub fn finding(rig: Rig, reported: Finding) -> Text {
  match reported {
    :mark(device, status) => "{rig.name(device)} is {status.name}"
    :tested(reading) => answer(rig, reading)
  }
}

// Why a lead's only symptom has no suspects.
pub fn contradiction(call: Call, symptom: Finding) -> Text {
  newest = leads.contradiction(call.rig, call.findings, symptom)
    else panic("a symptom has suspects unless it's contradicted")
  "“{finding(call.rig, newest)}” contradicts that {if symptom is :tested(_) { "test" } else { "mark" }}."
}

pub fn headline(verdict: Verdict) -> Text {
  match verdict {
    :no_fault => "Nothing is reported dead"
    :one_fault([_]) => "One suspect left"
    :one_fault(suspects) => "{suspects.size} suspects"
    :several_faults => "Several faults are needed"
  }
}

// A warning, unless every input's cable has been entered.
pub fn loose_ends(rig: Rig) -> Text? {
  count = rig.devices.keys().sum(id => rig.inlets(id).size) - rig.cables.size
  if count == 0 { return none }
  "No cable is entered for {count.with_noun("input", "inputs")}. Until one is, an input is taken to have a feed of its own, so a shared cause could be missed."
}

// What to ask the caller. The answer is yes if the connection is live.
pub fn question(rig: Rig, at: Connection) -> Text {
  name = rig.name(at.device)
  match (at.part, at.line, rig.kind(at.device)) {
    (:cable, :control, _) =>
      "Put a tester on the control plug going into {name}. Is there a signal?"
    (:cable, :power, _) => "Put a tester on the power plug going into {name}. Is there power?"
    (:circuit(number), _, _) => "Is the light for circuit {number} on {name} lit?"
    (:inside, :control, :desk) => "Does {name} show that it's sending, with blackout off?"
    (:inside, :control, :lamp) => "Does {name} follow the desk?"
    (:inside, :control, _) => "Is the signal light on {name} lit?"
    (:inside, :power, :lamp) => "Is the display on {name} lit?"
    (:inside, :power, _) => "Is the power light on {name} lit?"
  }
}

pub table no_question(reason: Impasse) -> Str {
  :cannot_confirm     => "They can't make the test that would settle this."
  :no_test_would_help => "No test that they can make would narrow this down. Mark more lamps, or try swapping the suspects one at a time."
  :no_test_is_sure    => "No test that they can make is sure to split a lead. Marking more lamps may still narrow this down. Or try swapping the suspects one at a time."
}

// What the caller saw. It doesn't name the connection, which may be dead without being broken.
fn answer(rig: Rig, reading: Reading) -> Text {
  (at, name) = (reading.at, rig.name(reading.at.device))
  (has, light) = if reading.is_live { ("has", "lit") } else { ("has no", "dark") }
  match (at.part, at.line, rig.kind(at.device)) {
    (:cable, :control, _) => "The control plug going into {name} {has} signal"
    (:cable, :power, _) => "The power plug going into {name} {has} power"
    (:circuit(number), _, _) => "The light for circuit {number} on {name} is {light}"
    (:inside, :control, :desk) if reading.is_live => "{name} is sending"
    (:inside, :control, :desk) => "{name} isn't sending"
    (:inside, :control, :lamp) if reading.is_live => "{name} follows the desk"
    (:inside, :control, :lamp) => "{name} doesn't follow the desk"
    (:inside, :control, _) => "The signal light on {name} is {light}"
    (:inside, :power, :lamp) => "The display on {name} is {light}"
    (:inside, :power, _) => "The power light on {name} is {light}"
  }
}

// No finding can tell a cable from the socket that it's in, so its remedy covers both.
pub fn remedy(rig: Rig, at: Connection) -> Text {
  match (at.part, at.line, rig.kind(at.device)) {
    (:cable, _, _) if rig.cables.get(at.inlet()) is some(socket) =>
      "Push both plugs home. If that doesn't help, swap the cable. If a good cable doesn't help, "
        + "{outlet(rig, socket)} on {rig.name(socket.device)} may be dead, "
        + "so feed {rig.name(at.device)} from another socket."
    (:cable, _, _) =>
      "No cable has been entered here. Ask whether it's plugged in, and what it comes from."
    (:circuit(_), _, _) => "Unplug what's on this circuit, and reset its breaker once. If it trips again, call the venue's electrician."
    (:inside, _, :desk) => "Check the blackout key, the grand master and the output settings."
    (:inside, _, :mains | :distro) => "Have the venue's electrician find out why it's off."
    (:inside, :power, _) => "Check its switch. Then unplug it, and check its fuse."
    (:inside, :control, :lamp) =>
      "Check its address and its mode. If they're right, it needs service."
    (:inside, :control, _) => "Switch it off and on again. If that doesn't help, swap it."
  }
}

pub table purpose(kind: Kind) -> Str {
  :lamp     => "Lamps are chained for control. Those that share a feed are linked for power."
  :splitter => "It copies one control signal to several chains, and needs power."
  :desk     => "It's where the control signal starts."
  :distro   => "It shares one power feed among several sockets, on one circuit or more."
  :mains    => "It's the venue's supply, where the power starts."
}

pub fn refusal(reason: Refusal) -> Text {
  match reason {
    :blank_name => "A device needs a name."
    :long_name => "A name can have up to {max_name_length} characters, with its number."
    :name_taken(name) => "There's already a device called {name}."
    :no_such_socket => "That socket isn't in the rig any more."
    :socket_taken => "That socket already holds a plug."
    :makes_loop => "That would feed the chain back into itself."
  }
}
