// The steps by which each piece is proved to hold together, and to stand apart from the others.
part of pieces

// The run has no gap, and before `end` it only stops where the course's masonry does.
spec fn is_whole_run(course: Course, run: Course, end: Int) -> Bool {
  every column in 1..column_count {
    (if column < end and course[column - 1].is_masonry() and course[column].is_masonry() {
      run[column - 1].is_masonry() == run[column].is_masonry()
    })
      and every earlier in 0..column {
        if run[earlier].is_masonry() and run[column].is_masonry() { run[column - 1].is_masonry() }
      }
  }
}

// The only other masonry that the cells touch rests on their foot, and isn't yet taken on.
spec fn stands_apart_so_far(tower: Tower, level: Level, cells: [Spot], done: [Piece]) -> Bool {
  every own in cells {
    every next: Spot {
      if share_a_side(own, next) and is_masonry_from(tower, level, next) {
        cells.has(next)
          or (own.level == level and next.level == level + 1 and listings(done, next) == 0)
      }
    }
  }
}

spec fn are_separate_so_far(tower: Tower, level: Level, pieces: [Piece], done: [Piece]) -> Bool {
  opaque

  every piece in pieces {
    holds_together(piece.cells) and stands_apart_so_far(tower, level, piece.cells, done)
  }
}

proof fn neighbours_hold_together(these: [Spot], those: [Spot]) {
  require holds_together(these) and holds_together(those)
  require any one in these {
    any other in those { share_a_side(one, other) }
  }

  claim holds_together(these + those)
}

proof fn run_holds_together(course: Course, run: Course, level: Level, end: Int) {
  require 0 <= end <= column_count and is_whole_run(course, run, column_count)
  claim holds_together(cells_of(run, level, end))
  decreases end

  if end > 0 {
    run_holds_together(course, run, level, end - 1)
    spec (before, spot) = (cells_of(run, level, end - 1), Spot { level, column: end - 1 })
    if before.size > 0 and run[end - 1].is_masonry() {
      prove before.count_of(before[0]) > 0
      neighbours_hold_together(before, [spot])
    }
  }
}

proof fn run_stands_apart(tower: Tower, level: Level, run: Course) {
  require is_run_of(tower.courses[level], run)
    and is_whole_run(tower.courses[level], run, column_count)
  claim stands_apart_so_far(tower, level, cells_of(run, level, column_count), [])

  spec cells = cells_of(run, level, column_count)
  prove every spot: Spot {
    cells.has(spot) == (spot.level == level and run[spot.column].is_masonry())
  }
}

proof fn runs_are_separate(
  tower: Tower,
  depth: Depth,
  level: Level,
  runs: [Course],
  pieces: [Piece],
) {
  require every run in runs {
    is_run_of(tower.courses[level], run) and is_whole_run(tower.courses[level], run, column_count)
  }

  require pieces.size == runs.size
    and every at, piece in pieces { is_piece_for(runs[at], depth, level, piece) }
  claim are_separate_so_far(tower, level, pieces, [])

  prove every at, piece in pieces {
    holds_together(piece.cells) and stands_apart_so_far(tower, level, piece.cells, [])
  } by {
    run_holds_together(tower.courses[level], runs[at], level, column_count)
    run_stands_apart(tower, level, runs[at])
  }
}

// One piece rests on another just when they have cells that share a side.
proof fn resting_is_touching(tower: Tower, depth: Depth, level: Level, upper: Piece, lower: Piece) {
  require is_true_to(tower, depth, level + 1, upper) and is_true_to(tower, depth, level, lower)
  claim rests_on(upper, lower) == any over in upper.cells {
    any own in lower.cells { own.level == level and share_a_side(over, own) }
  }

  prove every column in 0..column_count {
    upper.foot[column].is_masonry() == upper.cells.has(Spot { level: level + 1, column })
      and lower.foot[column].is_masonry() == lower.cells.has(Spot { level, column })
  }
}

proof fn lowers_hold_together(
  tower: Tower,
  depth: Depth,
  level: Level,
  upper: Piece,
  lowers: [Piece],
) {
  require is_true_to(tower, depth, level + 1, upper) and holds_together(upper.cells)
  require every lower in lowers {
    is_true_to(tower, depth, level, lower)
      and holds_together(lower.cells)
      and rests_on(upper, lower)
  }

  claim holds_together(upper.cells + lowers.flat_map(lower => lower.cells))
  decreases lowers.size

  if lowers.last() is some(last) {
    spec rest = lowers[..lowers.size - 1]
    spec before = upper.cells + rest.flat_map(lower => lower.cells)
    lowers_hold_together(tower, depth, level, upper, rest)
    resting_is_touching(tower, depth, level, upper, last)
    neighbours_hold_together(before, last.cells)
  }
}

proof fn listed_if_had(pieces: [Piece], spot: Spot) {
  claim listings(pieces, spot) >= 0
  claim (listings(pieces, spot) > 0) == any piece in pieces { piece.cells.has(spot) }
}

proof fn stay_separate(
  tower: Tower,
  depth: Depth,
  level: Level,
  pieces: [Piece],
  above: [Piece],
  done: Int,
  joined: Piece,
) {
  require 0 <= done < above.size
    and are_pieces_of(tower, depth, level + 1, above)
    and are_separate(tower, level + 1, above)
  require have_taken_on(tower, depth, level, pieces, above[..done])
    and are_separate_so_far(tower, level, pieces, above[..done])
  require is_joined(joined, above[done], under(above[done], pieces))
  claim are_separate_so_far(tower, level, beside(above[done], pieces) + [joined], above[..done + 1])

  spec upper = above[done]
  prove every spot: Spot {
    listings(above[..done + 1], spot) == listings(above[..done], spot) + upper.cells.count_of(spot)
  }

  prove every piece in beside(upper, pieces) {
    holds_together(piece.cells)
      and stands_apart_so_far(tower, level, piece.cells, above[..done + 1])
  } by {
    resting_is_touching(tower, depth, level, upper, piece)
    prove stands_apart_so_far(tower, level, piece.cells, above[..done])
  }

  lowers_hold_together(tower, depth, level, upper, under(upper, pieces))
  prove every spot: Spot {
    if spot.level == level and tower.at(spot).is_masonry() {
      any piece in pieces { piece.cells.has(spot) }
    }
  } by {
    listed_if_had(above[..done], spot)
    listed_if_had(pieces, spot)
  }

  joined_stands_apart(
    tower,
    depth,
    level,
    pieces,
    upper,
    joined.cells,
    above[..done],
    above[..done + 1],
  )
}

proof fn joined_stands_apart(
  tower: Tower,
  depth: Depth,
  level: Level,
  pieces: [Piece],
  upper: Piece,
  cells: [Spot],
  before: [Piece],
  after: [Piece],
) {
  require is_true_to(tower, depth, level + 1, upper) and stands_apart(tower, level + 1, upper.cells)
  require every piece in pieces {
    is_true_to(tower, depth, level, piece)
      and stands_apart_so_far(tower, level, piece.cells, before)
  }

  require every spot: Spot {
    if spot.level == level and tower.at(spot).is_masonry() {
      any piece in pieces { piece.cells.has(spot) }
    }
  }

  require every spot: Spot {
    listings(after, spot) == listings(before, spot) + upper.cells.count_of(spot)
  }

  require cells == upper.cells + under(upper, pieces).flat_map(lower => lower.cells)
  claim stands_apart_so_far(tower, level, cells, after)

  prove every spot: Spot {
    cells.has(spot)
      == (upper.cells.has(spot)
        or any piece in pieces { rests_on(upper, piece) and piece.cells.has(spot) })
  }

  prove every own in upper.cells {
    every next: Spot {
      if share_a_side(own, next) and is_masonry_from(tower, level, next) { cells.has(next) }
    }
  } by {
    if next.level == level and pieces.first_where(piece => piece.cells.has(next)) is some(lower) {
      resting_is_touching(tower, depth, level, upper, lower)
    }
  }
}

proof fn end_up_separate(
  tower: Tower,
  depth: Depth,
  level: Level,
  pieces: [Piece],
  above: [Piece],
) {
  require are_pieces_of(tower, depth, level + 1, above)
    and are_separate_so_far(tower, level, pieces, above)
  claim are_separate(tower, level, pieces)
}
