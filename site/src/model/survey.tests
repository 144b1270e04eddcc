import ./conditions { push_of }
import ./sketches { Plan, Sketch, extreme_towers }
import ./tower { Bell, pictured }

pub fn joints_in(tower: Tower, depth: Depth = 1) -> List<Joint> {
  survey(tower, depth).joints() else panic("the tower doesn't stand")
}

fn states_of(lines: [Str], conditions: Conditions = Conditions {}) -> List<State> {
  joints_in(pictured(lines)).map(joint => joint.state(conditions))
}

expect survey(Tower.empty(), 1) == :empty

test "one loose stone is reported in place of every result" {
  expect survey(pictured(["##.#", "##.."]), 1) == :loose([Spot { level: 1, column: 3 }])
}

test "a bell with no tower is loose" {
  var tower = Tower.empty()
  tower.courses[0][0].bell = Bell { weight: 500 }
  expect survey(tower, 1) == :loose([Spot { level: 0, column: 0 }])
}

test "an overhang is flagged at its own joint, though the base is sound" {
  // From the top down, the force is 4.5, 3.4, 3.4 and 3.5 cells from the left.
  states = states_of(["..#####", "###....", "#######", "#######"])
  expect states == [:closed, :closed, :outside, :outside]
}

test "a pier opens from the base up as it leans" {
  // A joint under n courses of a 1 m pier opens once 250 n × lean passes 166 mm.
  pier = List<Str>.filled(20, "##")
  expect states_of(pier, Conditions { lean: 33 }).all(state => state == :closed)
  states = states_of(pier, Conditions { lean: 110 })
  expect states[..2].all(state => state == :outside)
  expect states[2..14].all(state => state == :opening)
  expect states[14..].all(state => state == :closed)
}

// Works out where the force falls one cell at a time, in the leaning tower's real positions.
fn slow_force_at(tower: Tower, depth: Depth, level: Int, conditions: Conditions, side: F64) -> F64 {
  var weight = 0.0, moment = 0.0
  for above in level..level_count {
    height = (F64(above - level) + 0.5) * 500.0
    if has_masonry(tower.courses[above]) {
      moment += F64(push_of(conditions.wind) * depth) * height
    }

    for column, cell in tower.courses[above] {
      across = (F64(column) + 0.5) * 500.0 + height * F64(conditions.lean) / 1000.0
      own = F64(Int(cell.material.weight) * depth + (cell.bell?.weight else 0))
      weight += own
      moment += own * across
      bell = cell.bell else continue
      if bell.way == :swung { moment += side * F64(bell.weight) / 2.0 * height }
      if bell.way == :full_circle { moment += side * F64(bell.weight) * 2.0 * height }
    }
  }

  moment / weight
}

fn check_forces(tower: Tower, depth: Depth, conditions: Conditions) {
  if tower == Tower.empty() { return }
  for level, joint in joints_in(tower, depth: depth) {
    for (position, side) in [(Position.rest, 0.0), (Position.right, 1.0), (Position.left, -1.0)] {
      slow = slow_force_at(tower, depth, level, conditions, side)
      expect (joint.whole.force_at(conditions, position) - slow).abs() < 1e-6
    }
  }
}

test "the force falls where a cell-by-cell sum puts it" (
  sketch: Sketch,
  depth: Depth,
  conditions: Conditions,
) {
  check_forces(sketch.tower(), depth, conditions)
}

test "the force falls there in a tower of any size" (
  plan: Plan,
  depth: Depth,
  conditions: Conditions,
) {
  check_forces(plan.tower(), depth, conditions)
}

test "a stone that lies beside a pier isn't its buttress" {
  var lines = List<Str>.filled(20, "##")
  lines[19] = "##.......#"
  leaning = Conditions { lean: 110 }
  base = joints_in(pictured(lines))[0]
  expect base.whole.state(leaning) != :outside
  expect base.state(leaning) == :outside
}

test "two overhangs don't balance each other until they meet" {
  expect states_of(["###.###", "#.....#"])[1] == :outside
  expect states_of(["#######", "#.....#"])[1] == :closed
}

test "each piece takes the wind on its own courses" {
  base = joints_in(pictured(["#..", "#..", "#.#"]))[0]
  expect base.pieces.map(piece => (piece.courses, piece.load.weight)) == [(3, 1800), (1, 600)]
}

// Floods out from a cell, without going below its course, and returns all that it reaches.
fn piece_at(tower: Tower, start: Spot) -> Tower {
  var piece = Tower.empty()
  var waiting: List<(Int, Int)> = [(start.level, start.column)]
  while waiting.pop() is some((level, column)) {
    if not (start.level <= level < level_count and 0 <= column < column_count) { continue }
    cell = tower.courses[level][column]
    if not cell.is_masonry() or piece.courses[level][column].is_masonry() { continue }
    piece.courses[level][column] = cell
    waiting.extend([
      (level + 1, column),
      (level - 1, column),
      (level, column + 1),
      (level, column - 1),
    ])
  }

  piece
}

fn check_pieces(tower: Tower, depth: Depth) {
  if tower == Tower.empty() { return }
  for level, joint in joints_in(tower, depth: depth) {
    expect joint.pieces.sum(piece => piece.load.weight) == joint.whole.load.weight
    if joint.pieces.size == 1 { expect joint.pieces[0] == joint.whole }
    for piece in joint.pieces {
      flooded = piece_at(tower, Spot { level, column: piece.bearing.first })
      expect piece.load == loads_above(flooded, depth)[level]
      expect piece.courses == flooded.courses.count(course => has_masonry(course))
      expect piece.bearing.contacts
        == contacts_between(flooded.courses[level], course_under(tower, level))
    }
  }
}

test "the pieces are those that a flood finds" (sketch: Sketch, depth: Depth) {
  check_pieces(sketch.tower(), depth)
}

test "a flood finds the same pieces in a tower of any size" (plan: Plan, depth: Depth) {
  check_pieces(plan.tower(), depth)
}

test "the towers that fill the grid have the right forces and pieces" {
  depth = each(1, 12)
  for tower in extreme_towers() {
    check_forces(tower, depth, Conditions { lean: 120, wind: 200 })
    check_forces(tower, depth, Conditions { lean: -120, wind: -200 })
    check_pieces(tower, depth)
  }
}

test "the plans reach the top and both edges, and have many pieces and every state" {
  towers =
    List.filled_by(20, seed => Plan { seed: u32(seed), height: 48, left: 0, width: 28 }.tower())
  expect towers.any(tower => tower.at(Spot { level: 47, column: 0 }).is_masonry())
  expect towers.any(tower => tower.at(Spot { level: 47, column: 27 }).is_masonry())

  joints = towers.flat_map(tower => joints_in(tower))
  expect joints.any(joint => joint.pieces.size >= 5 and joint.whole.courses >= 20)
  for state in State.all {
    expect joints.count(joint => joint.state(Conditions {}) == state) >= 50
  }
}
