// Turns the model's lengths into those of the drawing, where a cell is 10 units wide, the ground is
// at y = 0, and up is negative.
import ../model/conditions { Lean }
import ../model/painting { Place }
import ../model/tower { Spot, cell_size }

pub const cell = 10.0

// The frame leaves room for a tower at the edge of the grid to lean as far as it can.
pub const frame_left = -70.0
pub const frame_top = -495.0
pub const frame_width = 420.0
pub const frame_height = 520.0

pub fn units(millimetres: F64) -> F64 { millimetres * cell / F64(cell_size) }

// The height of the joint under a course.
pub fn y_of(level: Int) -> F64 { F64(-level) * cell }

pub fn x_of(column: Int) -> F64 { F64(column) * cell }

// A lean slides each course sideways, and leaves its joints level.
pub fn shift_at(y: F64, lean: Lean) -> F64 { -y * F64(lean) / 1000.0 }

pub fn lean_transform(lean: Lean) -> Text { "matrix(1 0 {F64(-lean) / 1000.0} 1 0 0)" }

// The cell at a point of the frame, which is given as shares of its width and its height.
pub fn place_at(across: F64, down: F64, lean: Lean) -> Place {
  y = frame_top + down * frame_height
  x = frame_left + across * frame_width - shift_at(y, lean)
  Place { level: index_at(-y), column: index_at(x) }
}

// A pointer can be dragged any distance, but there's nothing to paint that far out.
fn index_at(length: F64) -> Int { (length / cell).floor().to_int_clamped(-100, 100) }

pub fn point(x: F64, y: F64) -> Text { "{x.to_fixed(1)},{y.to_fixed(1)}" }

// The path of a box that stands on a joint, and is one course high.
pub fn course_box(level: Int, left: F64, right: F64) -> Text {
  "M{point(left, y_of(level))}H{right.to_fixed(1)}v-10H{left.to_fixed(1)}z"
}

// A path that covers some cells. Neighbours that come one after another share a box.
pub fn cover(spots: [Spot]) -> Text {
  var path = "", start = 0
  for index, spot in spots {
    if spots.get(index + 1) is some(next)
        and next.level == spot.level
        and next.column == spot.column + 1 {
      continue
    }

    path.add(course_box(spot.level, x_of(spots[start].column), x_of(spot.column + 1)))
    start = index + 1
  }

  path
}

// A path around the edges of some cells.
pub fn outline(spots: [Spot]) -> Text {
  inside = Set.of(spots.map(spot => (Int(spot.level), Int(spot.column))))
  var path = ""
  for (level, column) in inside {
    (left, right) = (x_of(column), x_of(column + 1))
    (bottom, top) = (y_of(level), y_of(level + 1))
    if not inside.has((level - 1, column)) { path.add("M{left},{bottom}h10") }
    if not inside.has((level + 1, column)) { path.add("M{left},{top}h10") }
    if not inside.has((level, column - 1)) { path.add("M{left},{bottom}v-10") }
    if not inside.has((level, column + 1)) { path.add("M{right},{bottom}v-10") }
  }

  path
}
