import ./conditions { push_of }
import ./tower { Bell, Cell, Material, pictured }

pub fn joints_in(tower: Tower) -> List<Joint> {
  :standing(joints) = survey(tower) else panic("the tower doesn't stand")
  joints
}

fn states_of(lines: [Str], conditions: Conditions = Conditions {}) -> List<State> {
  joints_in(pictured(lines)).map(joint => joint.state(conditions))
}

expect survey(Tower.empty()) == :empty

test "one loose stone is reported in place of every result" {
  expect survey(pictured(["##.#", "##.."])) == :loose([Spot { level: 1, column: 3 }])
}

test "a bell with no tower is loose" {
  var tower = Tower.empty()
  tower.courses[0][0].bell = :treble
  expect survey(tower) == :loose([Spot { level: 0, column: 0 }])
}

test "an overhang is flagged at its own joint, though the base is sound" {
  // From the top down, the force is 4.5, 3.4, 3.4 and 3.5 cells from the left.
  states = states_of(["..#####", "###....", "#######", "#######"])
  expect states == [:closed, :closed, :outside, :outside]
}

test "a pier opens from the base up as it leans" {
  // A joint under n courses of a 1 m pier opens once 250 n × lean passes 166 mm.
  pier = List<Str>.filled(20, "##")
  expect states_of(pier, Conditions { lean: 33 }).all(state => state == :closed)
  states = states_of(pier, Conditions { lean: 110 })
  expect states[..2].all(state => state == :outside)
  expect states[2..14].all(state => state == :opening)
  expect states[14..].all(state => state == :closed)
}

// Generated towers are small, so that their cells often meet.
pub data Sketch { materials: [[Material; 7]; 6], bells: [(u8, u8, Bell); 2] }

// The part of the sketch that stands.
pub fn Sketch.tower(self) -> Tower {
  var tower = Tower.empty()
  for level, row in @materials {
    for column, material in row { tower.courses[level][column].material = material }
  }

  for (level, column, bell) in @bells { tower.courses[level % 6][column % 7].bell = bell }
  for spot in loose_spots(tower) { tower.courses[spot.level][spot.column] = Cell {} }
  tower
}

// Works out where the force falls one cell at a time, in the leaning tower's real positions.
fn slow_force_at(tower: Tower, level: Int, conditions: Conditions) -> F64 {
  var weight = 0.0, moment = 0.0
  for above in level..level_count {
    height = (F64(above - level) + 0.5) * 500.0
    if has_masonry(tower.courses[above]) { moment += F64(push_of(conditions.wind)) * height }
    for column, cell in tower.courses[above] {
      across = (F64(column) + 0.5) * 500.0 + height * F64(conditions.lean) / 1000.0
      weight += F64(cell.weight())
      moment += F64(cell.weight()) * across
    }
  }

  moment / weight
}

test "the force falls where a cell-by-cell sum puts it" (sketch: Sketch, conditions: Conditions) {
  tower = sketch.tower()
  if tower == Tower.empty() { return }
  for level, joint in joints_in(tower) {
    expect (joint.whole.force_at(conditions) - slow_force_at(tower, level, conditions)).abs() < 1e-6
  }
}
