// The steps from the pieces above a joint to the beds that a Joint lists.
part of survey

spec fn are_beds_of(tower: Tower, depth: Depth, level: Level, beds: [Bed]) -> Bool {
  total_on(beds) == total_above(tower, depth, level)
    and (every bed in beds { is_under_a_piece(tower, depth, level, bed) })
    and every column in 0..column_count {
      beds_at(beds, column) == Int(contact_at(tower, level, column) != :opening)
    }
}

spec fn is_bed_for(tower: Tower, depth: Depth, level: Level, piece: Piece, bed: Bed) -> Bool {
  bed.level == level
    and bed.depth == depth
    and bed.courses == piece.courses
    and bed.load == piece.load
    and every column in 0..column_count {
      bed.bearing.contacts[column]
        == if piece.cells.has(Spot { level, column }) {
          contact_at(tower, level, column)
        } else {
          :opening
        }
    }
}

proof fn pieces_make_beds(tower: Tower, depth: Depth, level: Level, pieces: [Piece], beds: [Bed]) {
  require are_pieces_of(tower, depth, level, pieces)
    and are_separate(tower, level, pieces)
    and beds.size == pieces.size
  require every at, bed in beds { is_bed_for(tower, depth, level, pieces[at], bed) }
  claim are_beds_of(tower, depth, level, beds)

  beds_carry_the_pieces(pieces, beds)
  prove every piece in pieces {
    every spot: Spot { piece.cells.count_of(spot) <= 1 }
  } by {
    prove piece.cells.count_of(spot) <= listings(pieces, spot)
  }

  prove every at, bed in beds { is_under_a_piece(tower, depth, level, bed) } by {
    spec group = Group { cells: pieces[at].cells }
    prove is_bed_of_piece(tower, depth, level, bed, group.cells)
  }

  prove every column in 0..column_count {
    beds_at(beds, column) == Int(contact_at(tower, level, column) != :opening)
  } by {
    beds_share_a_contact(tower, depth, level, pieces, beds, column)
  }
}

proof fn beds_carry_the_pieces(pieces: [Piece], beds: [Bed]) {
  require beds.size == pieces.size and every at, bed in beds { bed.load == pieces[at].load }
  claim total_on(beds) == total_of(pieces)
  decreases beds.size

  if beds.size > 0 {
    beds_carry_the_pieces(pieces[..beds.size - 1], beds[..beds.size - 1])
  }
}

proof fn beds_share_a_contact(
  tower: Tower,
  depth: Depth,
  level: Level,
  pieces: [Piece],
  beds: [Bed],
  column: Column,
) {
  require beds.size == pieces.size and every at, bed in beds {
    is_bed_for(tower, depth, level, pieces[at], bed)
      and pieces[at].cells.count_of(Spot { level, column }) <= 1
  }

  claim beds_at(beds, column)
    == if contact_at(tower, level, column) != :opening {
      listings(pieces, Spot { level, column })
    } else {
      0
    }

  decreases beds.size

  if beds.size > 0 {
    beds_share_a_contact(
      tower,
      depth,
      level,
      pieces[..beds.size - 1],
      beds[..beds.size - 1],
      column,
    )
  }
}

// A cell's route to the ground stays within its piece until it crosses the joint.
proof fn route_crosses_the_joint(tower: Tower, level: Level, cells: [Spot], from: Spot) {
  require stands_apart(tower, level, cells) and cells.has(from) and from.level >= level
  require is_grounded(tower, from.level, from.column)
  claim any column in 0..column_count {
    cells.has(Spot { level, column }) and contact_at(tower, level, column) != :opening
  }

  decreases from.level

  spec course = tower.courses[from.level]
  prove every step_down in 0..column_count {
    if is_unbroken(course, from.column, step_down)
        and (from.level == 0 or is_grounded(tower, from.level - 1, step_down)) {
      any column in 0..column_count {
        cells.has(Spot { level, column }) and contact_at(tower, level, column) != :opening
      }
    }
  } by {
    run_stays_within(tower, level, cells, from, step_down)
    if from.level > level {
      spec next = Spot { level: from.level - 1, column: step_down }
      route_crosses_the_joint(tower, level, cells, next)
    }
  }
}

proof fn run_stays_within(tower: Tower, level: Level, cells: [Spot], from: Spot, column: Column) {
  require stands_apart(tower, level, cells) and cells.has(from) and from.level >= level
  require is_unbroken(tower.courses[from.level], from.column, column)
  claim cells.has(Spot { level: from.level, column })
  decreases (column - from.column).abs()

  if column > from.column { run_stays_within(tower, level, cells, from, column - 1) }
  if column < from.column { run_stays_within(tower, level, cells, from, column + 1) }
}

proof fn piece_bears(tower: Tower, depth: Depth, level: Level, piece: Piece) {
  require is_standing(tower)
    and is_true_to(tower, depth, level, piece)
    and stands_apart(tower, level, piece.cells)
  claim any column in 0..column_count {
    piece.cells.has(Spot { level, column }) and contact_at(tower, level, column) != :opening
  }

  claim piece.load.weight > 0 and 0 < piece.courses <= level_count

  route_crosses_the_joint(tower, level, piece.cells, piece.cells[0])
}

proof fn joint_bears(tower: Tower, depth: Depth, level: Level, height: Int, beds: [Bed]) {
  require level < height <= level_count
    and has_masonry(tower.courses[height - 1])
    and are_beds_of(tower, depth, level, beds)
  claim total_above(tower, depth, level).is_in_range()
    and total_above(tower, depth, level).weight > 0
  claim any column in 0..column_count { contact_at(tower, level, column) != :opening }

  tower_is_in_range(tower, depth, level)
  course_is_in_range(tower.courses[height - 1], depth, height - 1)

  prove beds_at(beds, beds[0].bearing.first) > 0
}

// It's all the same whether the worst is taken over the pieces first, or over the positions.
proof fn worst_piece_is_worst_position(joint: Joint, conditions: Conditions) {
  spec is_whole_outside = joint.whole.state(conditions) == :outside
  claim (is_whole_outside or any piece in joint.pieces { piece.state(conditions) == :outside })
    == any position: Position { joint.state_in(conditions, position) == :outside }
  claim (not is_whole_outside
      and every piece in joint.pieces { piece.state(conditions) == :closed })
    == every position: Position { joint.state_in(conditions, position) == :closed }
}
