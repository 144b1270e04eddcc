// Fixing the bells leaves the same pieces on the same joints, each as it was at rest. That's one of
// the three positions that a ringing tower is judged in.
part of ringing

spec fn without_push(total: Total) -> Total { Total { ..total, push: 0, push_up: 0 } }

spec fn is_at_rest(bed: Bed, fixed: Bed) -> Bool {
  (fixed.level, fixed.courses, fixed.depth) == (bed.level, bed.courses, bed.depth)
    and fixed.load.total() == without_push(bed.load.total())
    and identical(fixed.bearing, bed.bearing)
}

spec fn is_no_better(joint: Joint, fixed: Joint, conditions: Conditions) -> Bool {
  Int(joint.state(conditions)) >= Int(fixed.state(conditions))
    and if any bed in fixed.pieces { is_crushed(bed, conditions) } {
      any bed in joint.pieces { is_crushed(bed, conditions) }
    }
}

// This is what `survey` claims.
spec fn are_joints_of(tower: Tower, depth: Depth, joints: [Joint]) -> Bool {
  joints.size > 0
    and (every spot: Spot {
      if tower.at(spot).is_masonry() { spot.level < joints.size }
    })
    and every level, joint in joints {
      is_bed_of(tower, depth, level, joint.whole)
        and joint.whole.courses == joints.size - level
        and every piece in joint.pieces { is_under_a_piece(tower, depth, joint.whole.level, piece) }
    }
}

spec fn top_stone(tower: Tower, depth: Depth, joints: [Joint]) -> Spot {
  require are_joints_of(tower, depth, joints)
  claim result.level == joints.size - 1 and tower.at(result).is_masonry()

  top = joints[joints.size - 1].whole
  Spot { level: top.level, column: top.bearing.first }
}

proof fn surveys_are_no_better(
  tower: Tower,
  silent: Tower,
  depth: Depth,
  ringing: [Joint],
  fixed: [Joint],
  conditions: Conditions,
) {
  require is_silenced(tower, silent)
    and are_joints_of(tower, depth, ringing)
    and are_joints_of(silent, depth, fixed)
  claim ringing.size == fixed.size
  claim every level, joint in ringing { is_no_better(joint, fixed[level], conditions) }
  claim if are_closed(ringing, conditions) and are_uncrushed(ringing, conditions) {
    are_closed(fixed, conditions) and are_uncrushed(fixed, conditions)
  }

  spec (top, fixed_top) = (top_stone(tower, depth, ringing), top_stone(silent, depth, fixed))
  cell_is_silenced(tower, silent, top)
  cell_is_silenced(tower, silent, fixed_top)
  prove every level, joint in ringing { is_no_better(joint, fixed[level], conditions) } by {
    wholes_match(tower, silent, depth, joint.whole, fixed[level].whole)
    prove every still in fixed[level].pieces {
      any bed in joint.pieces { is_at_rest(bed, still) }
    } by {
      piece_has_a_match(tower, silent, depth, joint, still)
    }

    joint_is_no_better(joint, fixed[level], conditions)
  }
}

proof fn joint_is_no_better(joint: Joint, fixed: Joint, conditions: Conditions) {
  require is_at_rest(joint.whole, fixed.whole) and every still in fixed.pieces {
    any bed in joint.pieces { is_at_rest(bed, still) }
  }

  claim is_no_better(joint, fixed, conditions)

  bed_is_no_better(joint.whole, fixed.whole, conditions)
  prove every still in fixed.pieces {
    every bed in joint.pieces {
      if is_at_rest(bed, still) {
        Int(bed.state(conditions)) >= Int(still.state(conditions))
          and if is_crushed(still, conditions) { is_crushed(bed, conditions) }
      }
    }
  } by {
    bed_is_no_better(bed, still, conditions)
  }
}

proof fn bed_is_no_better(bed: Bed, fixed: Bed, conditions: Conditions) {
  require is_at_rest(bed, fixed)
  claim Int(bed.state(conditions)) >= Int(fixed.state(conditions))
  claim if is_crushed(fixed, conditions) { is_crushed(bed, conditions) }

  prove not fixed.is_pushed_by_bells()
    and fixed.moment(conditions, :rest) == bed.moment(conditions, :rest)
  prove is_crushed_in(fixed, conditions, :rest) == is_crushed_in(bed, conditions, :rest)
}

proof fn cell_is_silenced(tower: Tower, silent: Tower, spot: Spot) {
  require is_silenced(tower, silent)
  claim silent.at(spot) == with_way(tower.at(spot), :fixed)
  claim silent.at(spot).material == tower.at(spot).material
}

proof fn contacts_match(tower: Tower, silent: Tower, level: Level) {
  require is_silenced(tower, silent)
  claim every column in 0..column_count {
    contact_at(silent, level, column) == contact_at(tower, level, column)
  } by {
    cell_is_silenced(tower, silent, Spot { level, column })
    if level > 0 {
      cell_is_silenced(tower, silent, Spot { level: level - 1, column })
    }
  }
}

proof fn wholes_match(tower: Tower, silent: Tower, depth: Depth, bed: Bed, fixed: Bed) {
  require is_silenced(tower, silent) and bed.courses == fixed.courses
  require is_bed_of(tower, depth, bed.level, bed) and is_bed_of(silent, depth, bed.level, fixed)
  claim is_at_rest(bed, fixed)

  totals_match(tower, silent, depth, bed.level)
  contacts_match(tower, silent, bed.level)
  contacts_settle_the_bearing(fixed.bearing, bed.bearing)
}

proof fn totals_match(tower: Tower, silent: Tower, depth: Depth, level: Int) {
  require is_silenced(tower, silent) and 0 <= level <= level_count
  claim total_above(silent, depth, level) == without_push(total_above(tower, depth, level))
  decreases level_count - level

  if level < level_count {
    totals_match(tower, silent, depth, level + 1)
    prove every column in 0..column_count {
      silent.courses[level][column] == with_way(tower.courses[level][column], :fixed)
    } by {
      cell_is_silenced(tower, silent, Spot { level, column })
    }

    courses_match(tower.courses[level], silent.courses[level], depth, column_count)
    sum_same(
      range_list(0, column_count),
      at => weight_at(silent.courses[level], depth, at) * (at * 500 + 250),
      at => weight_at(tower.courses[level], depth, at) * (at * 500 + 250),
    )
  }
}

proof fn courses_match(course: Course, silent: Course, depth: Depth, end: Int) {
  require 0 <= end <= column_count
    and every column in 0..column_count { silent[column] == with_way(course[column], :fixed) }
  claim weight_of_course(silent[..end], depth) == weight_of_course(course[..end], depth)
    and push_of_course(silent[..end]) == 0
  decreases end

  if end > 0 { courses_match(course, silent, depth, end - 1) }
}

// The match is the piece that has the same first contact.
proof fn piece_has_a_match(tower: Tower, silent: Tower, depth: Depth, joint: Joint, still: Bed) {
  spec level = joint.whole.level

  require is_silenced(tower, silent) and is_bed_of(tower, depth, level, joint.whole)
  require is_under_a_piece(silent, depth, level, still)
    and every piece in joint.pieces { is_under_a_piece(tower, depth, level, piece) }

  claim any bed in joint.pieces { is_at_rest(bed, still) }

  spec column = still.bearing.first
  contacts_match(tower, silent, level)
  prove beds_at(joint.pieces, column) == 1
  prove every bed in joint.pieces {
    if bed.bearing.contacts[column] != :opening { is_at_rest(bed, still) }
  } by {
    prove every own: Group {
      every other: Group {
        if is_bed_of_piece(tower, depth, level, bed, own.cells)
            and is_bed_of_piece(silent, depth, level, still, other.cells) {
          is_at_rest(bed, still)
        }
      }
    } by {
      pieces_match(tower, silent, depth, bed, own.cells, still, other.cells)
    }
  }
}

proof fn pieces_match(
  tower: Tower,
  silent: Tower,
  depth: Depth,
  bed: Bed,
  cells: [Spot],
  still: Bed,
  others: [Spot],
) {
  require is_silenced(tower, silent) and bed.bearing.contacts[still.bearing.first] != :opening
  require is_bed_of_piece(tower, depth, bed.level, bed, cells)
    and is_bed_of_piece(silent, depth, bed.level, still, others)
  claim is_at_rest(bed, still)

  spec shared = Spot { level: bed.level, column: still.bearing.first }

  piece_is_within(tower, bed.level, others, cells, shared)
  piece_is_within(silent, bed.level, cells, others, shared)
  order_leaves_the_total(tower, depth, cells, others)
  cells_match(tower, silent, depth, others)
  contacts_match(tower, silent, bed.level)
  contacts_settle_the_bearing(still.bearing, bed.bearing)
}

// Masonry that holds together can't be only partly in a piece.
proof fn piece_is_within(tower: Tower, level: Level, cells: [Spot], piece: [Spot], shared: Spot) {
  require holds_together(cells) and every spot in cells { is_masonry_from(tower, level, spot) }
  require stands_apart(tower, level, piece) and cells.has(shared) and piece.has(shared)
  claim every spot in cells { piece.has(spot) }

  // Sorting the cells by whether they're in the piece splits no neighbours, since it stands apart.
  spec group = Group { cells: piece }
  prove splits_no_neighbours(group.cells, cells)
}

proof fn order_leaves_the_total(tower: Tower, depth: Depth, cells: [Spot], others: [Spot]) {
  require is_permutation(cells, others)
  claim total_in(tower, depth, cells) == total_in(tower, depth, others)
}

proof fn cells_match(tower: Tower, silent: Tower, depth: Depth, cells: [Spot]) {
  require is_silenced(tower, silent)
  claim total_in(silent, depth, cells) == without_push(total_in(tower, depth, cells))
  decreases cells.size

  if cells.size > 0 { cells_match(tower, silent, depth, cells[..cells.size - 1]) }
}
