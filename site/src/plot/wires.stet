// The line that each cable takes across the plot.
import ../rules/devices { Inlet, Outlet }
import ../rules/rig { Rig }
import ./layout {
  Layout, Point, box_height, box_width, lamp_pitch, lamp_reach, lane_gap, lane_over,
}

// How far over their yokes two neighbors are linked. That's below every lane.
const hop_height = 8

// The points run from the outlet to the inlet. A cable whose source isn't known is a short tail.
pub data Wire { key inlet: Inlet, points: List<Point>, is_loose: Bool }

pub fn lay(rig: Rig, layout: Layout) -> List<Wire> {
  rig.devices.keys().flat_map(id => rig.inlets(id)).map(inlet => {
    end = inlet_point(rig, layout, inlet)
    points: List<Point> = match rig.cables.get(inlet) {
      none => [approach(rig, layout, inlet), end]
      some(outlet) if inlet.line == :control => control_run(rig, layout, outlet, end)
      some(outlet) if rig.is_link(outlet) => link_run(rig, layout, outlet, inlet)
      some(outlet) if rig.kind(inlet.device) == :distro => feeder(layout, outlet, end)
      some(outlet) => power_run(layout, outlet, end)
    }

    Wire { inlet, points, is_loose: not rig.cables.has(inlet) }
  })
}

fn at(x: Int, y: Int) -> Point { Point { x, y } }

fn inlet_point(rig: Rig, layout: Layout, inlet: Inlet, away: Int = 0) -> Point {
  Point { x, y } = layout.places[inlet.device]
  match (rig.kind(inlet.device), inlet.line) {
    (:lamp, :control) => at(x - lamp_reach - away, y)
    (:lamp, :power) => at(x, y - lamp_reach - away)
    (:splitter, :control) => at(x - away, y + lamp_reach)
    (:splitter, :power) => at(x + box_width / 2, y - away)
    else => at(x + box_width + away, y + box_height - 6)
  }
}

// A point on the cable, just before its plug.
pub fn approach(rig: Rig, layout: Layout, inlet: Inlet) -> Point {
  inlet_point(rig, layout, inlet, away: if is_hop(rig, layout, inlet) { hop_height } else { 14 })
}

// Whether its cable is a link between two lamps that hang side by side.
fn is_hop(rig: Rig, layout: Layout, inlet: Inlet) -> Bool {
  outlet = rig.cables.get(inlet) else return false
  (from, to) = (layout.places[outlet.device], layout.places[inlet.device])
  rig.is_link(outlet)
    and from.y == to.y
    and (from.x - to.x).abs() == lamp_pitch
    and rig.kind(inlet.device) == :lamp
}

fn control_run(rig: Rig, layout: Layout, outlet: Outlet, end: Point) -> List<Point> {
  from = layout.places[outlet.device]
  if rig.kind(outlet.device) != :lamp {
    start = at(from.x + box_width, from.y + lamp_reach + (outlet.number - 1) * 6)
    lane = start.x + 32 - outlet.number * 3
    return [start, at(lane, start.y), at(lane, end.y), end]
  }

  start = at(from.x + lamp_reach, from.y)
  if end.y == start.y { return [start, end] }

  // The chain goes on in the next row, so the cable doubles back under this one.
  (right, under, left) = (start.x + 26, start.y + 92, end.x - 20)
  [start, at(right, start.y), at(right, under), at(left, under), at(left, end.y), end]
}

fn outlet_height(layout: Layout, outlet: Outlet) -> Int {
  layout.places[outlet.device].y + 3 + outlet.number * lane_gap
}

// A distro's feed runs down the right edge, in a lane of its own.
fn feeder_lane(layout: Layout, end: Point) -> Int {
  above = layout.places.count((_, place) => place.x > layout.lamps_end and place.y < end.y)
  end.x + 10 + above * 2 * lane_gap
}

fn feeder(layout: Layout, outlet: Outlet, end: Point) -> List<Point> {
  start = at(end.x, outlet_height(layout, outlet))
  lane = feeder_lane(layout, end)
  [start, at(lane, start.y), at(lane, end.y), end]
}

// A power cable passes over those that drop off before it, so the ones on a row never cross.
fn power_lane(layout: Layout, end: Point) -> Int {
  passed = layout.places.count(
    (_, place) => end.x < place.x < layout.lamps_end and end.y <= place.y <= end.y + lamp_reach
  )
  lane_over(end.y, passed)
}

fn power_run(layout: Layout, outlet: Outlet, end: Point) -> List<Point> {
  start = at(layout.places[outlet.device].x, outlet_height(layout, outlet))
  lane = power_lane(layout, end)
  [start, at(start.x - 14, start.y), at(layout.lamps_end - 14, lane), at(end.x, lane), end]
}

// Names hang under a row and control runs along it, so a link goes over the top. To reach another
// row it goes round the right end, where there's no control cable to cross.
fn link_run(rig: Rig, layout: Layout, outlet: Outlet, inlet: Inlet) -> List<Point> {
  (from, end) = (layout.places[outlet.device], inlet_point(rig, layout, inlet))
  if is_hop(rig, layout, inlet) {
    start = at(from.x + if end.x < from.x { -12 } else { 12 }, end.y)
    return [start, at(start.x, end.y - hop_height), at(end.x, end.y - hop_height), end]
  }

  start = at(from.x + 12, from.y - lamp_reach)
  (lane, drop) = if rig.kind(inlet.device) == :distro {
    (layout.places[inlet.device].y - 6, feeder_lane(layout, end))
  } else {
    (power_lane(layout, end), end.x)
  }

  way_out: List<Point> = match layout.turns.get(outlet.device) {
    none => [start, at(start.x, lane)]
    some(turn) => [start, at(start.x, turn.y), turn, at(turn.x, lane)]
  }

  way_out
    + if drop == end.x { [at(drop, lane), end] } else { [at(drop, lane), at(drop, end.y), end] }
}

// The wire as an SVG path, with its corners rounded.
pub fn Wire.path(self) -> Text {
  var path = "M{@points[0].x} {@points[0].y}"
  for i in 1..@points.size - 1 {
    corner = @points[i]
    (before, after) = (toward(corner, @points[i - 1]), toward(corner, @points[i + 1]))
    path.add(" L{before.x} {before.y} Q{corner.x} {corner.y} {after.x} {after.y}")
  }

  end = @points[@points.size - 1]
  "{path} L{end.x} {end.y}"
}

fn toward(from: Point, to: Point) -> Point {
  (across, down) = (to.x - from.x, to.y - from.y)
  length = max(across.abs(), down.abs())
  if length == 0 { return from }
  step = min(10, length / 2)
  at(from.x + across * step / length, from.y + down * step / length)
}
