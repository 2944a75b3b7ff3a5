// Where each device goes on the plot. Control comes in from the left and power from the right, and
// each chain of lamps hangs on a row between them. Nobody has to arrange anything during a call.
import ../rules/devices { DeviceId, Inlet, Kind }
import ../rules/rig { Rig }
import ../rules/routes

pub const box_width = 104
pub const box_height = 72
pub const lamp_reach = 20
pub const lamp_pitch = 90
pub const lane_gap = 5

const lamps_per_row = 16
const column_pitch = 148
const margin = 24
const below_row = 96

// There's room for a name that runs out of its box, and for the next box's pin.
const supply_gap = 48

// A circuit's pin has a taller flag, which names it.
const circuit_gap = 112

pub data Point { x: Int, y: Int }

// A lamp's place is its middle, and a box's is its top left corner. `lamps_end` is the x at which
// the rows stop. If a lamp's link leaves its row, it goes past that end, and `turns` says where.
pub data Layout {
  places: Map<DeviceId, Point>,
  turns: Map<DeviceId, Point>,
  lamps_end: Int,
  width: Int,
  height: Int,
}

// Lamps and boxes have separate columns.
data Cell { row: Int, column: Int }
data Grid { lamps: Map<DeviceId, Cell> = Map(), boxes: Map<DeviceId, Cell> = Map(), rows: Int = 0 }

pub fn arrange(rig: Rig) -> Layout {
  grid = control_grid(rig)
  (box_columns, lamp_columns) = (columns(grid.boxes), max(5, columns(grid.lamps)))
  lamps_start = margin + box_columns * column_pitch
  lamps_end = lamps_start + lamp_columns * lamp_pitch

  // Above each row there's a lane for the power cable of every device that it could hold, and
  // above those one for each link that leaves it.
  leaving = links_leaving(rig, grid)
  feed_lanes = box_columns + lamp_columns
  above_row = 40 + (feed_lanes + (leaving.values().map(lane => lane + 1).max() else 0)) * lane_gap
  rows = List.filled_by(grid.rows, row => above_row + row * (above_row + below_row))

  var places = Map<DeviceId, Point>()
  for id, cell in grid.boxes {
    places[id] = Point { x: margin + cell.column * column_pitch, y: rows[cell.row] - lamp_reach }
  }

  for id, cell in grid.lamps {
    places[id] = Point { x: lamps_start + 36 + cell.column * lamp_pitch, y: rows[cell.row] }
  }

  var turns = Map<DeviceId, Point>()
  for id, lane in leaving {
    y = lane_over(places[id].y - lamp_reach, feed_lanes + lane)
    turns[id] = Point { x: lamps_end + turns.size * lane_gap, y }
  }

  supplies = power_column(rig, places)
  supplies_start = lamps_end + 56 + turns.size * lane_gap
  gap = if supplies.any(id => rig.circuits(id) > 1) { circuit_gap } else { supply_gap }
  height = max(max(grid.rows, 3) * (above_row + below_row), supplies.size * (box_height + gap))
  for index, id in supplies {
    middle = height * (2 * index + 1) / (2 * supplies.size)
    places[id] = Point { x: supplies_start, y: middle - box_height / 2 }
  }

  width = supplies_start + box_width + supplies.size * 2 * lane_gap + margin
  Layout { places, turns, lamps_end, width, height }
}

// The y of a lane for power cables, counting up from 0 over a row whose devices reach up to `top`.
pub fn lane_over(top: Int, lane: Int) -> Int { top - 16 - lane * lane_gap }

// Returns the lamps whose Links feed something off their row. Each comes with the number of such
// lamps that it has to pass over.
fn links_leaving(rig: Rig, grid: Grid) -> Map<DeviceId, Int> {
  var cells = Map<DeviceId, Cell>()
  for inlet, outlet in rig.cables {
    if not rig.is_link(outlet) { continue }
    (from, to) =
      (grid.lamps[outlet.device], grid.lamps.get(inlet.device) else grid.boxes.get(inlet.device))
    if to?.row != from.row { cells[outlet.device] = from }
  }

  Map.of(
    cells.keys(),
    id => (id, cells.count((_, it) => it.row == cells[id].row and it.column > cells[id].column)),
  )
}

// A distro's breakers are in a row along its top. This is from the box's left edge to one's middle.
pub fn breaker_x(count: Int, number: Int) -> Int { 4 + breaker_pitch(count) * (2 * number - 1) / 2 }

pub fn breaker_pitch(count: Int) -> Int { (box_width - 8) / count }

fn columns(cells: Map<DeviceId, Cell>) -> Int {
  cells.values().map(cell => cell.column + 1).max() else 0
}

fn control_grid(rig: Rig) -> Grid {
  var grid = Grid {}
  roots = rig.devices.keys().filter(
    device => rig.kind(device).gives(:control)
      and not rig.cables.has(Inlet { device, line: :control })
  )

  // Each device that's waiting comes with the column that the next box goes in.
  var waiting = roots.reversed().map(id => (id, 0))
  while waiting.pop() is some((id, column)) {
    if rig.kind(id) == :lamp {
      if grid.hang_lamps(rig, id) is some(splitter) { waiting.push((splitter, column)) }
      continue
    }

    grid.boxes[id] = Cell { row: grid.rows, column }
    branches = fed_devices(rig, id)
    if branches.is_empty() { grid.rows += 1 }
    for branch in branches.reversed() { waiting.push((branch, column + 1)) }
  }

  grid
}

// Puts a chain of lamps on as many rows as it needs, and returns the splitter at its end, if any.
fn Grid.hang_lamps(edit self, rig: Rig, first: DeviceId) -> DeviceId? {
  var next: DeviceId? = first, hung = 0
  while next is some(id) and rig.kind(id) == :lamp {
    @lamps[id] = Cell { row: @rows + hung / lamps_per_row, column: hung % lamps_per_row }
    hung += 1
    next = routes.onward(rig, Inlet { device: id, line: :control })?.device
  }

  @rows += hung.ceil_div(lamps_per_row)
  next
}

// Orders the mains and the distros by how far down their lamps are, so that few cables cross.
fn power_column(rig: Rig, places: Map<DeviceId, Point>) -> List<DeviceId> {
  rig.devices.keys().filter(id => rig.kind(id) is :mains | :distro).sorted_by(id => {
    heights = fed_devices(rig, id).filter_map(fed => places.get(fed)?.y)
    if heights.is_empty() { 0 } else { heights.sum() / heights.size }
  })
}

fn fed_devices(rig: Rig, id: DeviceId) -> List<DeviceId> {
  rig.fed_inlets(id).map(inlet => inlet.device)
}
