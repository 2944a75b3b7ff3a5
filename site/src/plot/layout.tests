import ../rules/batches { Batch }
import ../rules/small_rig { Additions, c, grow }
import ./wires

data Area { left: Int, top: Int, right: Int, bottom: Int }

fn area(rig: Rig, layout: Layout, id: DeviceId) -> Area {
  Point { x, y } = layout.places[id]
  if rig.kind(id) == :lamp {
    return Area { left: x - 20, top: y - 20, right: x + 20, bottom: y + 80 }
  }

  Area { left: x, top: y, right: x + box_width, bottom: y + box_height }
}

fn Area.has(self, point: Point) -> Bool {
  @left <= point.x <= @right and @top <= point.y <= @bottom
}

test "every device is on the plot, and none covers another" (additions: Additions) {
  rig = grow(additions)
  layout = arrange(rig)
  areas = rig.devices.keys().map(id => area(rig, layout, id))
  for i, one in areas {
    expect one.left >= 0
      and one.top >= 0
      and one.right <= layout.width
      and one.bottom <= layout.height
    for other in areas[..i] {
      expect one.right < other.left
        or other.right < one.left
        or one.bottom < other.top
        or other.bottom < one.top
    }
  }
}

test "every wire stays on the plot, and joins the two devices that its cable does" (
  additions: Additions,
) {
  rig = grow(additions)
  layout = arrange(rig)
  plot = Area { left: 0, top: 0, right: layout.width, bottom: layout.height }
  for wire in wires.lay(rig, layout) {
    expect wire.points.all(point => plot.has(point))
    expect area(rig, layout, wire.inlet.device).has(wire.points[wire.points.size - 1])
    if rig.cables.get(wire.inlet) is some(outlet) {
      expect area(rig, layout, outlet.device).has(wire.points[0])
    }
  }
}

test "a chain of more than sixteen lamps goes on in the next row" {
  var rig = small_rig.build()
  last = batches.add(edit rig, Batch { kind: :lamp, name: "Cyc", count: 14, control_from: c })
  layout = arrange(rig)
  expect layout.places[last] == Point { x: 356, y: 356 }
  expect layout.places[small_rig.a] == Point { x: 356, y: 130 }
}
