import ../rules/batches { Batch, Count, Source }
import ../rules/small_rig { Additions, c, grow, pick }
import ./wires { Wire }

data Area { left: Int, top: Int, right: Int, bottom: Int }

fn area(rig: Rig, layout: Layout, id: DeviceId) -> Area {
  Point { x, y } = layout.places[id]
  if rig.kind(id) == :lamp {
    return Area { left: x - 20, top: y - 20, right: x + 20, bottom: y + 80 }
  }

  Area { left: x, top: y, right: x + box_width, bottom: y + box_height }
}

fn Area.has(self, point: Point) -> Bool {
  @left <= point.x <= @right and @top <= point.y <= @bottom
}

test "every device is on the plot, and none covers another" (additions: Additions) {
  rig = grow(additions)
  layout = arrange(rig)
  areas = rig.devices.keys().map(id => area(rig, layout, id))
  for i, one in areas {
    expect one.left >= 0
      and one.top >= 0
      and one.right <= layout.width
      and one.bottom <= layout.height
    for other in areas[..i] {
      expect one.right < other.left
        or other.right < one.left
        or one.bottom < other.top
        or other.bottom < one.top
    }
  }
}

test "every wire stays on the plot, and joins the two devices that its cable does" (
  additions: Additions,
) {
  rig = grow(additions)
  layout = arrange(rig)
  plot = Area { left: 0, top: 0, right: layout.width, bottom: layout.height }
  for wire in wires.lay(rig, layout) {
    expect wire.points.all(point => plot.has(point))
    expect area(rig, layout, wire.inlet.device).has(wire.points[wire.points.size - 1])
    if rig.cables.get(wire.inlet) is some(outlet) {
      expect area(rig, layout, outlet.device).has(wire.points[0])
    }
  }
}

// Links and control cables are made of level and upright stretches. These cover them.
fn stretches(wire: Wire) -> List<Area> {
  List.filled_by(wire.points.size - 1, i => {
    (from, to) = (wire.points[i], wire.points[i + 1])
    Area {
      left: min(from.x, to.x),
      top: min(from.y, to.y),
      right: max(from.x, to.x),
      bottom: max(from.y, to.y),
    }
  })
}

fn Area.is_near(self, other: Area) -> Bool {
  @left - 3 <= other.right
    and other.left <= @right + 3
    and @top - 3 <= other.bottom
    and other.top <= @bottom + 3
}

fn caption(rig: Rig, layout: Layout, id: DeviceId) -> Area {
  Point { x, y } = layout.places[id]
  if rig.kind(id) == :lamp {
    return Area { left: x - 42, top: y + 25, right: x + 42, bottom: y + 85 }
  }

  Area { left: x + 4, top: y + 21, right: x + box_width - 4, bottom: y + box_height }
}

// A long run wraps to more rows, and `relinked` moves power cables to Links in any direction.
test "a link stays clear of every name and control cable" (
  additions: Additions,
  run: Count,
  relinked: [(u8, u8); 6],
) {
  var rig = grow(additions)
  _ = batches.add(edit rig, Batch { kind: :lamp, name: "Cyc", count: run })
  for (from, to) in relinked {
    free =
      rig.devices.keys().flat_map(id => rig.free_outlets(id, :power)).filter(it => rig.is_link(it))
    inlets = rig.devices.keys().flat_map(id => rig.inlets(id)).filter(it => it.line == :power)
    if free.is_empty() { break }
    (outlet, inlet) = (pick(free, from), pick(inlets, to))
    if not rig.would_loop(outlet, inlet) { small_rig.link(edit rig, outlet.device, inlet.device) }
  }

  layout = arrange(rig)
  laid = wires.lay(rig, layout)
  in_the_way = rig.devices.keys().map(id => caption(rig, layout, id))
    + laid.filter(wire => wire.inlet.line == :control).flat_map(wire => stretches(wire))
  for wire in laid.filter(wire => rig.cables.get(wire.inlet) is some(from) and rig.is_link(from)) {
    expect not stretches(wire).any(it => in_the_way.any(other => it.is_near(other)))

    // Its pin stands on it.
    expect stretches(wire).any(it => it.has(wires.approach(rig, layout, wire.inlet)))
  }
}

test "a chain of more than sixteen lamps goes on in the next row" {
  var rig = small_rig.build()
  last =
    batches.add(edit rig, Batch { kind: :lamp, name: "Cyc", count: 14, control_from: Source(c) })
  layout = arrange(rig)
  expect layout.places[last] == Point { x: 356, y: 356 }
  expect layout.places[small_rig.a] == Point { x: 356, y: 130 }
}
