// The words that support staff read, and say to a caller.
import ./rules/devices { Kind, Line }
import ./rules/rig { Rig }
import ./rules/routes { Connection }

pub fn connection(rig: Rig, at: Connection) -> Text {
  name = rig.name(at.device)
  if at.part == :inside { return "{inner_part(rig.kind(at.device), at.line)} {name}" }
  outlet = rig.cables.get(at.inlet()) else return "{at.line.label} feed to {name}"
  "{at.line.label} cable from {rig.name(outlet.device)} to {name}"
}

table inner_part(kind: Kind, line: Line) -> Str {
  :desk     | _        => "Output of"
  :mains    | _        => "Supply at"
  :distro   | _        => "Breaker in"
  _         | :power   => "Fuse in"
  :lamp     | :control => "Address or receiver of"
  :splitter | :control => "Receiver in"
}

// Cuts from the middle, since the number at the end of a name is what tells it from its neighbors.
pub fn shortened(name: Str, length: Int) -> Text {
  var chars = List<Text>()
  for char in name.chars { chars.push("{char}") }
  if chars.size <= length { return name }
  "{chars[..length - 4].join("")}…{chars[chars.size - 3..].join("")}"
}

expect shortened("Bühne links außen 12", 12) == "Bühne li… 12"
