// A customer's rig: its devices, and the cables between their sockets.
import json { Json }
import unicode
import ./devices { CircuitCount, Device, DeviceId, Inlet, Kind, Line, Outlet }
import ./loops { above, hops, reaches_top }

part rig_proofs

pub const max_name_length = 24

pub type Refusal =
  | blank_name
  | long_name
  | name_taken(Text)
  | no_such_socket
  | socket_taken
  | makes_loop

// `cables` has, for each inlet that holds a plug, the outlet that holds the cable's other plug.
pub type Rig {
  pub readonly devices: Map<DeviceId, Device> = Map(),
  pub readonly cables: Map<Inlet, Outlet> = Map(),
}
  // Each socket holds at most one plug. For an inlet that's so because it's a key.
  // allow(slow-guard): Loading checks every pair, and a rig has only hundreds of cables.
  claim every inlet, outlet in @cables {
    every other_inlet, other_outlet in @cables { inlet == other_inlet or outlet != other_outlet }
  }
  // No cable hangs from a socket that isn't there, or puts power into a control socket.
  claim every inlet, outlet in @cables { can_join(@devices, outlet, inlet) }
  // No chain is plugged back into itself.
  claim every inlet, _ in @cables { reaches_top(@cables, inlet, @devices.size) }

pub Rig is Json

// How many cables there are between an inlet and the top of its chain.
pub spec fn Rig.depth(self, inlet: Inlet) -> Int { hops(@cables, inlet, @devices.size) }

// Whether `upper` is on the way up from `lower`, or is that same inlet.
pub spec fn Rig.hangs_from(self, lower: Inlet, upper: Inlet) -> Bool {
  decreases @depth(lower)

  if lower == upper { return true }
  next = above(@cables, lower) else return false
  proof cables_lead_down(self)
  @hangs_from(next, upper)
}

// Each cable leads one step further from the source, so no way along them comes back to its start.
pub proof fn cables_lead_down(rig: Rig) {
  claim every to, from in rig.cables {
    rig.depth(to) == rig.depth(Inlet { device: from.device, line: to.line }) + 1
  } by {
    limit = rig.devices.size
    loops.limit_is_ignored(
      rig.cables,
      Inlet { device: from.device, line: to.line },
      limit - 1,
      limit,
    )
  }
}

fn can_join(devices: Map<DeviceId, Device>, outlet: Outlet, inlet: Inlet) -> Bool {
  from = devices.get(outlet.device) else return false
  to = devices.get(inlet.device) else return false
  1 <= outlet.number <= from.kind.outlets()
    and from.kind.carries(outlet.number) == inlet.line
    and to.kind.takes(inlet.line)
}

pub fn Rig.new() -> Rig { Rig {} }

pub fn Rig.name(self, id: DeviceId) -> Text { @device(id).name }
pub fn Rig.kind(self, id: DeviceId) -> Kind { @device(id).kind }
pub fn Rig.circuits(self, id: DeviceId) -> CircuitCount { @device(id).circuits }

pub fn Rig.line(self, outlet: Outlet) -> Line { @kind(outlet.device).carries(outlet.number) }

pub fn Rig.is_link(self, outlet: Outlet) -> Bool {
  @kind(outlet.device) == :lamp and @line(outlet) == :power
}

pub fn Rig.circuit_of(self, outlet: Outlet) -> Int? {
  @device(outlet.device).circuit_of(outlet.number)
}

fn Rig.device(self, id: DeviceId) -> read Device {
  @devices.get(id) else panic("no device has this id")
}

pub fn Rig.find(self, name: Str) -> DeviceId? {
  wanted = unicode.name_key(name)
  @devices.keys().first_where(id => unicode.name_key(@name(id)) == wanted)
}

// Devices are talked about by name on the phone, so no two may have the same one.
fn Rig.checked_name(self, typed: Str, owner: DeviceId) -> Text {
  name = unicode.trim(typed)
  if name.is_empty() { fail Refusal.blank_name }
  if name.char_count() > max_name_length { fail Refusal.long_name }
  if @find(name) is some(other) and other != owner { fail Refusal.name_taken(@name(other)) }
  name
}

pub fn Rig.add(edit self, kind: Kind, name: Str) -> DeviceId {
  claim @cables == old @cables
  claim every other, device in old @devices { @devices.get(other) == device }
  claim if fails {
    identical(self, old self)
  } else {
    not (old @devices).has(result) and @devices.get(result)?.kind == kind
  }

  var id = @devices.size
  while @devices.has(id) { id += 1 }
  @devices[id] = Device { name: @checked_name(name, id), kind }
  proof old_cables_make_no_loop(old self, @devices, @cables)
  id
}

pub fn Rig.rename(edit self, id: DeviceId, name: Str) {
  claim @cables == old @cables
  claim every other: DeviceId { @devices.get(other)?.kind == (old @devices).get(other)?.kind }
  claim @devices.get(id)?.circuits == (old @devices).get(id)?.circuits
  claim every other, device in old @devices { other == id or @devices.get(other) == device }
  claim if fails { identical(self, old self) } else { @devices.get(id)?.name == unicode.trim(name) }

  @devices[id] = Device { ..@device(id), name: @checked_name(name, id) }
}

// Shares a distro's sockets among this many circuits.
pub fn Rig.set_circuits(edit self, id: DeviceId, count: CircuitCount) {
  require @devices.get(id)?.kind == :distro
  claim @has_circuits_changed(old self, id, count)

  @devices[id] = Device { ..@device(id), circuits: count }
}

pub spec fn Rig.has_circuits_changed(self, was: Rig, id: DeviceId, count: CircuitCount) -> Bool {
  is_changed = @devices.get(id) is some(device)
    and device.circuits == count
    and device.kind == was.devices.get(id)?.kind
    and device.name == was.devices.get(id)?.name

  is_changed
    and identical(@cables, was.cables)
    and every other: DeviceId { other == id or @devices.get(other) == was.devices.get(other) }
}

// Removes a device, and joins up each of its chains around it.
pub fn Rig.remove(edit self, id: DeviceId) {
  claim @is_without(old self, id)

  // A cable that wasn't plugged into the device stays where it is.
  claim every inlet, outlet in old @cables {
    inlet.device == id or outlet.device == id or @cables.get(inlet) == outlet
  }

  // Removing a lamp cuts nothing off, on a line where its own cable was entered.
  claim every inlet, _ in old @cables {
    is_lamp = (old @devices).get(id)?.kind == :lamp
    was_fed = (old @cables).has(Inlet { device: id, line: inlet.line })
    if is_lamp and was_fed and inlet.device != id { @cables.has(inlet) }
  }

  @bypass(id, :control)
  @bypass(id, :power)
  spec joined = self
  @cables.retain((inlet, outlet) => inlet.device != id and outlet.device != id)
  @devices.retain((other, _) => other != id)
  proof old_cables_make_no_loop(joined, @devices, @cables)
}

// Hands the socket that feeds a device on this line to what that device feeds. A socket holds one
// plug, so if there are several, only the first gets it.
fn Rig.bypass(edit self, device: DeviceId, line: Line) {
  claim identical(@devices, old @devices)
  claim every inlet: Inlet {
    inlet.line == line or @cables.get(inlet) == (old @cables).get(inlet)
  }

  // This line is then as it should be, once the cables still in the device are taken out.
  claim every inlet: Inlet {
    is_in_device = inlet.device == device or @cables.get(inlet)?.device == device
    left: Outlet? = if is_in_device { none } else { @cables.get(inlet) }
    inlet.line != line or left == (old self).source_without(device, inlet)
  }

  passed = Inlet { device, line }
  source = @cables.get(passed) else return
  heir = @first_fed(device, line) else return
  @unplug(passed)
  @cables[heir] = source
  proof bypass_makes_no_loop(old self, passed, heir, @cables)
}

// Returns the far end of the cable that's in a device's lowest-numbered outlet for this line.
fn Rig.first_fed(self, device: DeviceId, line: Line) -> Inlet? {
  require @devices.has(device)
  claim if result is some(first) { first.line == line and @cables.get(first)?.device == device }
  claim every to, from in @cables {
    if from.device == device and to.line == line {
      result is some(first) and @cables[first].number <= from.number
    }
  }

  for number in 1..=@kind(device).outlets() {
    invariant every to, from in @cables {
      from.device != device or to.line != line or from.number >= number
    }

    if @fed_by(Outlet { device, number }) is some(fed) and fed.line == line { return fed }
  }

  none
}

pub spec fn Rig.is_without(self, was: Rig, id: DeviceId) -> Bool {
  has_other_devices = every other: DeviceId {
    @devices.get(other) == if other == id { none } else { was.devices.get(other) }
  }

  has_other_devices and every inlet: Inlet { @cables.get(inlet) == was.source_without(id, inlet) }
}

// The outlet that feeds an inlet once a device has been removed.
spec fn Rig.source_without(self, removed: DeviceId, inlet: Inlet) -> Outlet? {
  if inlet.device == removed { return none }
  outlet = try @cables.get(inlet)
  if outlet.device != removed { return outlet }
  is_first = every to, from in @cables {
    from.device != removed or to.line != inlet.line or outlet.number <= from.number
  }

  if is_first { @cables.get(Inlet { device: removed, line: inlet.line }) } else { none }
}

// Runs a new cable between two empty sockets.
pub fn Rig.plug(edit self, outlet: Outlet, inlet: Inlet) {
  spec are_empty = every to, from in old @cables { to != inlet and from != outlet }
  spec closes_loop = (old self).hangs_from(Inlet { device: outlet.device, line: inlet.line }, inlet)
  claim succeeds == (are_empty and can_join(@devices, outlet, inlet) and not closes_loop)
  claim if fails { identical(self, old self) } else { @cables.get(inlet) == outlet }

  // A new plug never pushes an old one out, and nothing else changes.
  claim every to, from in old @cables { @cables.get(to) == from }
  claim every to, _ in @cables { to == inlet or (old @cables).has(to) }
  claim identical(@devices, old @devices)

  if not can_join(@devices, outlet, inlet) { fail Refusal.no_such_socket }
  if @cables.has(inlet) or @fed_by(outlet) is not none { fail Refusal.socket_taken }
  if @would_loop(outlet, inlet) { fail Refusal.makes_loop }
  @cables[inlet] = outlet
  proof new_cable_makes_no_loop(old self, outlet, inlet, @cables)
}

// Whether the outlet's device is the inlet's own, or is already fed from it.
pub fn Rig.would_loop(self, outlet: Outlet, inlet: Inlet) -> Bool {
  spec start = Inlet { device: outlet.device, line: inlet.line }
  claim if @devices.has(outlet.device) { result == @hangs_from(start, inlet) }

  proof cables_lead_down(self)
  var device = outlet.device
  for done in 0..@devices.size {
    spec here = Inlet { device, line: inlet.line }

    // The inlet hasn't been passed, and the top comes before the devices run out.
    invariant @hangs_from(start, inlet) == @hangs_from(here, inlet)
    invariant @depth(start) == done + @depth(here)

    if device == inlet.device { return true }
    source = @cables.get(Inlet { device, line: inlet.line }) else break
    device = source.device
  }

  false
}

pub fn Rig.unplug(edit self, inlet: Inlet) {
  claim not @cables.has(inlet)
  claim every to, from in old @cables { to == inlet or @cables.get(to) == from }
  claim every to, _ in @cables { (old @cables).has(to) }
  claim identical(@devices, old @devices)

  @cables.retain((other, _) => other != inlet)
  proof old_cables_make_no_loop(old self, @devices, @cables)
}

// Returns the far end of the cable that's in this outlet.
pub fn Rig.fed_by(self, outlet: Outlet) -> Inlet? {
  claim every inlet: Inlet { (result == inlet) == (@cables.get(inlet) == outlet) }

  for inlet, source in @cables {
    if source == outlet { return inlet }
  }

  none
}

pub fn Rig.fed_inlets(self, device: DeviceId) -> List<Inlet> {
  @outlets(device).filter_map(outlet => @fed_by(outlet))
}

pub fn Rig.inlets(self, device: DeviceId) -> List<Inlet> {
  Line.all.filter(line => @kind(device).takes(line)).map(line => Inlet { device, line })
}

pub fn Rig.outlets(self, device: DeviceId) -> List<Outlet> {
  List.filled_by(@kind(device).outlets(), index => Outlet { device, number: index + 1 })
}

pub fn Rig.free_outlets(self, device: DeviceId, line: Line) -> List<Outlet> {
  @outlets(device).filter(outlet => @line(outlet) == line and @fed_by(outlet) is none)
}

// Returns the outlets that this inlet could be fed from, including the one that it is. Links come
// last, since there are so many.
pub fn Rig.possible_sources(self, inlet: Inlet) -> List<Outlet> {
  @devices.keys()
    .flat_map(id => @outlets(id))
    .sorted_by(outlet => @is_link(outlet))
    .filter(outlet => {
      @fits(outlet, inlet) and (@fed_by(outlet) else inlet) == inlet
    })
}

// Returns the inlets that this outlet could feed, including the one that it does.
pub fn Rig.possible_targets(self, outlet: Outlet) -> List<Inlet> {
  @devices.keys().flat_map(id => @inlets(id)).filter(inlet => {
    (@cables.get(inlet) else outlet) == outlet and @fits(outlet, inlet)
  })
}

fn Rig.fits(self, outlet: Outlet, inlet: Inlet) -> Bool {
  can_join(@devices, outlet, inlet) and not @would_loop(outlet, inlet)
}

// Whether a rig that came from outside has good names, as one that's built here does.
pub fn Rig.has_good_names(self) -> Bool {
  for id, device in @devices {
    _ = @checked_name(device.name, id) catch _ { return false }
  }

  true
}
