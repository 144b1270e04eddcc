// The steps from the parts above a joint to the beds that a Joint lists.
part of survey

spec fn are_beds_of(tower: Tower, depth: Depth, level: Level, beds: [Bed]) -> Bool {
  total_on(beds) == total_above(tower, depth, level)
    and (every bed in beds { is_under_a_piece(tower, depth, level, bed) })
    and every column in 0..column_count {
      beds_at(beds, column) == Int(contact_at(tower, level, column) != :opening)
    }
}

spec fn is_bed_for(tower: Tower, depth: Depth, level: Level, part: Part, bed: Bed) -> Bool {
  bed.level == level
    and bed.depth == depth
    and bed.courses == part.courses
    and bed.load == part.load
    and every column in 0..column_count {
      bed.bearing.contacts[column]
        == if part.cells.has(Spot { level, column }) {
          contact_at(tower, level, column)
        } else {
          :opening
        }
    }
}

proof fn parts_make_beds(tower: Tower, depth: Depth, level: Level, parts: [Part], beds: [Bed]) {
  require are_parts_of(tower, depth, level, parts)
    and are_separate(tower, level, parts)
    and beds.size == parts.size
  require every at, bed in beds { is_bed_for(tower, depth, level, parts[at], bed) }
  claim are_beds_of(tower, depth, level, beds)

  beds_carry_the_parts(parts, beds)
  prove every part in parts {
    every spot: Spot { part.cells.count_of(spot) <= 1 }
  } by {
    prove part.cells.count_of(spot) <= listings(parts, spot)
  }

  prove every at, bed in beds { is_under_a_piece(tower, depth, level, bed) } by {
    spec piece = Piece { cells: parts[at].cells }
    prove is_bed_of_piece(tower, depth, level, bed, piece.cells)
  }

  prove every column in 0..column_count {
    beds_at(beds, column) == Int(contact_at(tower, level, column) != :opening)
  } by {
    beds_share_a_contact(tower, depth, level, parts, beds, column)
  }
}

proof fn beds_carry_the_parts(parts: [Part], beds: [Bed]) {
  require beds.size == parts.size and every at, bed in beds { bed.load == parts[at].load }
  claim total_on(beds) == total_of(parts)
  decreases beds.size

  if beds.size > 0 {
    beds_carry_the_parts(parts[..beds.size - 1], beds[..beds.size - 1])
  }
}

proof fn beds_share_a_contact(
  tower: Tower,
  depth: Depth,
  level: Level,
  parts: [Part],
  beds: [Bed],
  column: Column,
) {
  require beds.size == parts.size and every at, bed in beds {
    is_bed_for(tower, depth, level, parts[at], bed)
      and parts[at].cells.count_of(Spot { level, column }) <= 1
  }

  claim beds_at(beds, column)
    == if contact_at(tower, level, column) != :opening {
      listings(parts, Spot { level, column })
    } else {
      0
    }

  decreases beds.size

  if beds.size > 0 {
    beds_share_a_contact(tower, depth, level, parts[..beds.size - 1], beds[..beds.size - 1], column)
  }
}

// A cell's route to the ground stays within its piece until it crosses the joint.
proof fn route_crosses_the_joint(tower: Tower, level: Level, cells: [Spot], from: Spot) {
  require stands_apart(tower, level, cells) and cells.has(from) and from.level >= level
  require is_grounded(tower, from.level, from.column)
  claim any column in 0..column_count {
    cells.has(Spot { level, column }) and contact_at(tower, level, column) != :opening
  }

  decreases from.level

  spec course = tower.courses[from.level]
  prove every step_down in 0..column_count {
    if is_unbroken(course, from.column, step_down)
        and (from.level == 0 or is_grounded(tower, from.level - 1, step_down)) {
      any column in 0..column_count {
        cells.has(Spot { level, column }) and contact_at(tower, level, column) != :opening
      }
    }
  } by {
    run_stays_within(tower, level, cells, from, step_down)
    if from.level > level {
      spec next = Spot { level: from.level - 1, column: step_down }
      route_crosses_the_joint(tower, level, cells, next)
    }
  }
}

proof fn run_stays_within(tower: Tower, level: Level, cells: [Spot], from: Spot, column: Column) {
  require stands_apart(tower, level, cells) and cells.has(from) and from.level >= level
  require is_unbroken(tower.courses[from.level], from.column, column)
  claim cells.has(Spot { level: from.level, column })
  decreases (column - from.column).abs()

  if column > from.column { run_stays_within(tower, level, cells, from, column - 1) }
  if column < from.column { run_stays_within(tower, level, cells, from, column + 1) }
}

proof fn part_bears(tower: Tower, depth: Depth, level: Level, part: Part) {
  require is_standing(tower)
    and is_true_to(tower, depth, level, part)
    and stands_apart(tower, level, part.cells)
  claim any column in 0..column_count {
    part.cells.has(Spot { level, column }) and contact_at(tower, level, column) != :opening
  }

  claim part.load.weight > 0 and 0 < part.courses <= level_count

  route_crosses_the_joint(tower, level, part.cells, part.cells[0])
}

proof fn joint_bears(tower: Tower, depth: Depth, level: Level, height: Int, beds: [Bed]) {
  require level < height <= level_count
    and has_masonry(tower.courses[height - 1])
    and are_beds_of(tower, depth, level, beds)
  claim total_above(tower, depth, level).is_in_range()
    and total_above(tower, depth, level).weight > 0
  claim any column in 0..column_count { contact_at(tower, level, column) != :opening }

  tower_is_in_range(tower, depth, level)
  course_is_in_range(tower.courses[height - 1], depth, height - 1)

  prove beds_at(beds, beds[0].bearing.first) > 0
}

// It's all the same whether the worst is taken over the pieces first, or over the positions.
proof fn worst_piece_is_worst_position(joint: Joint, conditions: Conditions) {
  spec is_whole_outside = joint.whole.state(conditions) == :outside
  claim (is_whole_outside or any part in joint.parts { part.state(conditions) == :outside })
    == any position: Position { joint.state_in(conditions, position) == :outside }
  claim (not is_whole_outside and every part in joint.parts { part.state(conditions) == :closed })
    == every position: Position { joint.state_in(conditions, position) == :closed }
}
