// Totals the weight above each joint, and the push of the bells that ring there.
import ./tower { Cell, Course, Depth, Level, Tower, cell_size, column_count, level_count }

part proofs/loads

// A weight, with its moments about the left edge of the grid and about the ground. Those place its
// centre of gravity in a tower that stands upright. `push` is the bells' sideways push, in half
// kilograms, and `push_up` is its moment about the ground.
pub data Load { weight: Int = 0, across: Int = 0, up: Int = 0, push: Int = 0, push_up: Int = 0 }

pub fn Load.plus(self, other: Load) -> Load {
  Load {
    weight: @weight + other.weight,
    across: @across + other.across,
    up: @up + other.up,
    push: @push + other.push,
    push_up: @push_up + other.push_up,
  }
}

// How far the middle of a column is from the left, or the middle of a course from the ground.
pub fn middle_of(index: Int) -> Int { index * cell_size + cell_size / 2 }

pub spec fn weight_of_course(course: [Cell], depth: Depth) -> Int {
  course.sum(cell => cell.material.weight * depth) + course.sum(cell => cell.bell?.weight else 0)
}

// The weight of every cell and bell from a level up.
pub spec fn weight_above(tower: Tower, depth: Depth, level: Int) -> Int {
  require 0 <= level <= level_count

  tower.courses[level..].sum(course => weight_of_course(course, depth))
}

pub spec fn moment_across(course: Course, depth: Depth) -> Int {
  range_list(0, column_count).sum(column => weight_at(course, depth, column) * (column * 500 + 250))
}

pub spec fn weight_at(course: Course, depth: Depth, column: Int) -> Int {
  cell = course.get(column) else return 0
  cell.material.weight * depth + (cell.bell?.weight else 0)
}

pub spec fn moment_up(tower: Tower, depth: Depth, level: Int) -> Int {
  course = tower.courses.get(level) else return 0
  weight_of_course(course, depth) * (level * 500 + 250)
}

// In half kilograms: half of a swung bell's weight, and twice that of one that's rung full circle.
pub spec fn push_of_cell(cell: Cell) -> Int {
  bell = cell.bell else return 0
  match bell.way {
    :fixed => 0
    :swung => bell.weight
    :full_circle => 4 * bell.weight
  }
}

pub spec fn push_of_course(course: [Cell]) -> Int { course.sum(cell => push_of_cell(cell)) }

pub spec fn push_moment_up(tower: Tower, level: Int) -> Int {
  course = tower.courses.get(level) else return 0
  push_of_course(course) * (level * 500 + 250)
}

// A load as a proof adds it up, with no limit on its size.
pub spec data Total {
  weight: Int = 0,
  across: Int = 0,
  up: Int = 0,
  push: Int = 0,
  push_up: Int = 0,
}

pub spec fn Total.plus(self, other: Total) -> Total {
  Total {
    weight: @weight + other.weight,
    across: @across + other.across,
    up: @up + other.up,
    push: @push + other.push,
    push_up: @push_up + other.push_up,
  }
}

pub spec fn Load.total(self) -> Total {
  Total { weight: @weight, across: @across, up: @up, push: @push, push_up: @push_up }
}

pub spec fn course_total(course: Course, depth: Depth, level: Int) -> Total {
  (weight, push) = (weight_of_course(course, depth), push_of_course(course))
  Total {
    weight,
    across: moment_across(course, depth),
    up: weight * (level * 500 + 250),
    push,
    push_up: push * (level * 500 + 250),
  }
}

pub spec fn total_above(tower: Tower, depth: Depth, level: Int) -> Total {
  require 0 <= level <= level_count

  Total {
    weight: weight_above(tower, depth, level),
    across: tower.courses[level..].sum(course => moment_across(course, depth)),
    up: range_list(level, level_count).sum(above => moment_up(tower, depth, above)),
    push: tower.courses[level..].sum(course => push_of_course(course)),
    push_up: range_list(level, level_count).sum(above => push_moment_up(tower, above)),
  }
}

// No grid of cells and bells weighs or pushes this much, and no place on it is this far from its
// corner. They only show that the sums can't overflow.
pub const weight_limit = 60_000_000
const reach_limit = 25_000
pub const moment_limit = weight_limit * reach_limit

pub spec fn Total.is_in_range(self) -> Bool {
  0 <= @weight <= weight_limit
    and 0 <= @across <= moment_limit
    and 0 <= @up <= moment_limit
    and 0 <= @push <= weight_limit
    and 0 <= @push_up <= moment_limit
}

pub spec fn Total.is_part_of(self, all: Total) -> Bool {
  0 <= @weight <= all.weight
    and 0 <= @across <= all.across
    and 0 <= @up <= all.up
    and 0 <= @push <= all.push
    and 0 <= @push_up <= all.push_up
}

pub spec fn is_load_above(tower: Tower, depth: Depth, level: Int, load: Load) -> Bool {
  opaque

  0 <= level <= level_count and load.total() == total_above(tower, depth, level)
}

// The load on the joint under each course.
pub fn loads_above(tower: Tower, depth: Depth) -> List<Load> {
  claim never panics
  claim result.size == level_count
  claim every level, load in result { is_load_above(tower, depth, level, load) }

  var loads = List.filled(level_count, Load {})
  var total = Load {}
  for level in reverse 0..level_count {
    invariant loads.size == level_count and is_load_above(tower, depth, level, total)
    invariant every done in level..level_count { is_load_above(tower, depth, done, loads[done]) }

    proof tower_is_in_range(tower, depth, level + 1)
    proof course_is_in_range(tower.courses[level], depth, level)
    total = total.plus(load_of(tower.courses[level], depth, level))
    prove is_load_above(tower, depth, level, total)
    loads[level] = total
  }

  loads
}

pub fn load_of(course: Course, depth: Depth, level: Level) -> Load {
  claim never panics
  claim result.weight == weight_of_course(course, depth)
  claim result.across == moment_across(course, depth)
  claim result.up == weight_of_course(course, depth) * (level * 500 + 250)
  claim result.push == push_of_course(course)
  claim result.push_up == push_of_course(course) * (level * 500 + 250)

  var weight = 0, across = 0, push = 0
  for column, cell in course {
    weight += cell.weight(depth)
    across += cell.weight(depth) * middle_of(column)
    push += cell.push()
  }

  Load { weight, across, up: weight * middle_of(level), push, push_up: push * middle_of(level) }
}

// The page lists the masonry and the bells above the load at the base, and they add up to it.
pub proof fn listed_weights_add_up(tower: Tower, depth: Depth) {
  claim if tower.masonry_weight(depth) returns masonry and tower.bell_weight() returns bells {
    masonry + bells == weight_above(tower, depth, 0)
  }
}
