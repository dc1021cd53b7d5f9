// Lays out boxes in rows, so that arrows point down and seldom cross. An arrow that skips a row has
// a narrow lane of its own in that row, which keeps it from running behind a box.
import graph { Graph }

pub const box_width = 196.0
pub const box_height = 76.0

const lane_width = 8.0
const column_gap = 20.0
const row_gap = 42.0
const margin = 20.0
const passes = 8

pub data Point { x: F64, y: F64 }

// `points` go down the page in pairs, each of which spans the gap between two rows. An arrow that
// closes a circle points up, so it ends at the first of them.
pub data Route { points: List<Point>, points_up: Bool }

// `corners` has each box's top left corner, and `routes` has one for each arrow.
pub data Layout { width: F64, height: F64, corners: List<Point>, routes: List<Route> }

// A box or a lane. `x` is its middle, and `neighbors` are joined to it from the rows on either
// side.
data Slot { row: Int, width: F64, x: F64 = 0.0, neighbors: List<Int> = [] }

// Each arrow goes from one box to another, and the boxes are numbered from 0.
pub fn arrange(box_count: Size, arrows: [(Int, Int)]) -> Layout {
  rows = choose_rows(box_count, arrows)
  var slots = rows.map(row => Slot { row, width: box_width }), paths = List<List<Int>>()
  for (from, to) in arrows {
    (upper, lower) = if rows[from] < rows[to] { (from, to) } else { (to, from) }
    paths.push(add_path(edit slots, upper, lower))
  }

  spread(edit slots)
  Layout {
    width: (slots.map(slot => slot.x + slot.width / 2.0).max() else 0.0) + margin,
    height: top_of(rows.max() else 0) + box_height + margin,
    corners: slots[..box_count].map(slot => Point {
      x: slot.x - box_width / 2.0,
      y: top_of(slot.row),
    }),
    routes: List.filled_by(
      arrows.size,
      at => route(slots, paths[at], rows[arrows[at].0] > rows[arrows[at].1]),
    ),
  }
}

fn top_of(row: Int) -> F64 { margin + F64(row) * (box_height + row_gap) }

fn choose_rows(box_count: Size, arrows: [(Int, Int)]) -> List<Int> {
  network = Graph.from_edges(box_count, arrows) else panic("an arrow names a box that isn't there")
  order = network.postorder(List.filled_by(box_count, box => box)).reversed().map(box => Int(box))
  places = Map.of(List.filled_by(box_count, at => at), at => (order[at], at))

  // Turning round the arrows that go against that order breaks every circle.
  downward =
    arrows.map(((from, to)) => if places[from] < places[to] { (from, to) } else { (to, from) })
  var rows = List.filled(box_count, 0)
  for box in order {
    for (from, to) in downward {
      if from == box { rows[to] = max(rows[to], rows[from] + 1) }
    }
  }

  // A box sinks toward those below it, unless that would stretch more arrows than it shortens.
  for box in reverse order {
    below = downward.filter(arrow => arrow.0 == box).map(arrow => rows[arrow.1])
    if below.size > downward.count(arrow => arrow.1 == box) {
      rows[box] = (below.min() else continue) - 1
    }
  }

  rows
}

// Joins two boxes through a new lane in each row between them, and returns all those slots.
fn add_path(edit slots: List<Slot>, upper: Int, lower: Int) -> List<Int> {
  var path: List<Int> = [upper]
  for row in slots[upper].row + 1..slots[lower].row {
    path.push(slots.size)
    slots.push(Slot { row, width: lane_width })
  }

  path.push(lower)
  for at in 1..path.size {
    slots[path[at - 1]].neighbors.push(path[at])
    slots[path[at]].neighbors.push(path[at - 1])
  }

  path
}

// Sweeps down and up the rows, each time moving slots toward their neighbors in the row before.
fn spread(edit slots: List<Slot>) {
  var rows = List.filled((slots.map(slot => slot.row).max() else 0) + 1, List<Int>())
  for at, slot in slots { rows[slot.row].push(at) }

  for _ in 0..passes {
    for row in 0..rows.size { settle(edit slots, edit rows[row], row - 1) }
    for row in reverse 0..rows.size { settle(edit slots, edit rows[row], row + 1) }
  }

  for row in 1..rows.size { settle(edit slots, edit rows[row], row - 1) }
  left = slots.map(slot => slot.x - slot.width / 2.0).min() else 0.0
  for edit slot in slots { slot.x += margin - left }
}

fn settle(edit slots: List<Slot>, edit row: List<Int>, guide_row: Int) {
  wishes = Map.of(row, at => (at, wish(slots, slots[at], guide_row)))
  row.sort_with((a, b) => wishes[a] < wishes[b])
  for at, x in pack(row.map(slot => (wishes[slot], slots[slot].width))) { slots[row[at]].x = x }
}

fn wish(slots: [Slot], slot: Slot, guide_row: Int) -> F64 {
  guides = slot.neighbors.filter(other => slots[other].row == guide_row)
  if guides.is_empty() { slot.x } else { guides.sum(other => slots[other].x) / F64(guides.size) }
}

// Slots that touch move as one run, which shifts by the average of what its slots wish for.
data Run { size: Int, total_shift: F64 }

fn Run.shift(self) -> F64 { @total_shift / F64(@size) }

// Puts slots as near to their wishes as it can, in order and apart. Each is (wish, width).
fn pack(wanted: [(F64, F64)]) -> List<F64> {
  var packed = List<F64>(), runs = List<Run>(), edge = 0.0
  for (x, width) in wanted {
    packed.push(edge + width / 2.0)
    var run = Run { size: 1, total_shift: x - edge - width / 2.0 }
    while runs.last() is some(last) and last.shift() > run.shift() {
      run = Run { size: run.size + last.size, total_shift: run.total_shift + last.total_shift }
      runs.pop()
    }

    runs.push(run)
    edge += width + column_gap
  }

  shifts = runs.flat_map(run => List.filled(run.size, run.shift()))
  List.filled_by(packed.size, at => packed[at] + shifts[at])
}

fn route(slots: [Slot], path: [Int], points_up: Bool) -> Route {
  var points = List<Point>()
  for at in 1..path.size {
    (upper, lower) = (slots[path[at - 1]], slots[path[at]])
    points.push(Point { x: port(upper, lower, points_up), y: top_of(upper.row) + box_height })
    points.push(Point { x: port(lower, upper, points_up), y: top_of(lower.row) })
  }

  Route { points, points_up }
}

// An arrow meets a box on the side that it comes from, so that several don't land on one spot.
fn port(slot: Slot, other: Slot, points_up: Bool) -> F64 {
  if slot.width == lane_width { return slot.x }
  lean = (other.x - slot.x) / 6.0 + if points_up { 36.0 } else { 0.0 }
  slot.x + lean.clamp(-box_width * 0.4, box_width * 0.4)
}
