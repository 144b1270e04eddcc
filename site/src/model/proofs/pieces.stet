// The steps by which pieces.stet is proved to lose nothing.
part of pieces

// The pieces that an upper one rests on, and then those that it doesn't.
spec fn under(upper: Piece, pieces: [Piece]) -> [Piece] {
  pieces.filter(piece => rests_on(upper, piece))
}

spec fn beside(upper: Piece, pieces: [Piece]) -> [Piece] {
  pieces.filter(piece => not rests_on(upper, piece))
}

spec fn has_no_stray_bell(course: Course) -> Bool {
  every cell in course { cell.is_masonry() or cell.bell is none }
}

proof fn bells_have_stone(tower: Tower, level: Level) {
  require is_standing(tower)
  claim has_no_stray_bell(tower.courses[level])

  prove every column in 0..column_count { not is_loose(tower, Spot { level, column }) }
}

// The runs share out the course's masonry in the columns before `end`.
spec fn are_runs_of(course: Course, runs: [Course], end: Int) -> Bool {
  0 <= end <= column_count
    and (every run in runs { is_run_of(course, run) })
    and (every column in 0..column_count {
      runs_at(runs, column) == Int(column < end and course[column].is_masonry())
    })
}

proof fn totals_divide(pieces: [Piece], upper: Piece) {
  claim total_of(pieces) == total_of(under(upper, pieces)).plus(total_of(beside(upper, pieces)))
  claim every spot: Spot {
    listings(pieces, spot)
      == listings(under(upper, pieces), spot) + listings(beside(upper, pieces), spot)
  }

  decreases pieces.size

  if pieces.size > 0 { totals_divide(pieces[..pieces.size - 1], upper) }
}

// `started` is `before` with a new run if one was needed, and its last run then gains a cell.
proof fn last_run_grows(
  course: Course,
  before: [Course],
  started: [Course],
  after: [Course],
  column: Column,
) {
  require are_runs_of(course, before, column) and course[column].is_masonry()
  require started.size > 0 and (started == before or started == before + [nothing])

  spec last = started.size - 1

  require started[last][column] == Cell {} and after.size == started.size
  require after[last] == started[last].with_item_at(column, course[column])
    and after == started.with_item_at(last, after[last])

  claim are_runs_of(course, after, column + 1)
}

// Each column adds its own cell to the one run that has it, so the runs share out the course's
// load.
proof fn runs_share_the_load(course: Course, depth: Depth, runs: [Course], end: Int) {
  require 0 <= end <= column_count
    and are_runs_of(course, runs, column_count)
    and has_no_stray_bell(course)
  claim runs.sum(run => weight_of_course(run[..end], depth))
    == weight_of_course(course[..end], depth)
  claim runs.sum(run => moment_before(run, depth, end)) == moment_before(course, depth, end)
  claim runs.sum(run => push_of_course(run[..end])) == push_of_course(course[..end])
  decreases end

  if end > 0 {
    runs_share_the_load(course, depth, runs, end - 1)
    runs_gain_a_column(course, depth, runs, end - 1)
  }
}

spec fn moment_before(course: Course, depth: Depth, end: Int) -> Int {
  range_list(0, end).sum(at => weight_at(course, depth, at) * (at * 500 + 250))
}

proof fn runs_gain_a_column(course: Course, depth: Depth, runs: [Course], column: Column) {
  require every run in runs { is_run_of(course, run) }

  spec gained = runs_at(runs, column) * weight_at(course, depth, column)
  claim runs.sum(run => weight_of_course(run[..column + 1], depth))
    == runs.sum(run => weight_of_course(run[..column], depth)) + gained
  claim runs.sum(run => moment_before(run, depth, column + 1))
    == runs.sum(run => moment_before(run, depth, column)) + gained * (column * 500 + 250)
  claim runs.sum(run => push_of_course(run[..column + 1]))
    == runs.sum(run => push_of_course(run[..column]))
      + runs_at(runs, column) * push_of_cell(course[column])

  decreases runs.size

  if runs.size > 0 {
    runs_gain_a_column(course, depth, runs[..runs.size - 1], column)
  }
}

// The run has some of the course's masonry, and nothing else.
spec fn is_run_of(course: Course, run: Course) -> Bool {
  (any column in 0..column_count { run[column].is_masonry() }) and every column in 0..column_count {
    run[column] == if run[column].is_masonry() { course[column] } else { Cell {} }
  }
}

spec fn runs_at(runs: [Course], column: Column) -> Int {
  runs.count(run => run[column].is_masonry())
}

// The masonry in a run's columns before `end`.
spec fn cells_of(run: Course, level: Level, end: Int) -> List<Spot> {
  require 0 <= end <= column_count
  claim every spot: Spot {
    result.count_of(spot)
      == Int(spot.level == level and spot.column < end and run[spot.column].is_masonry())
  }

  if end == 0 { return [] }
  before = cells_of(run, level, end - 1)
  if run[end - 1].is_masonry() { before + [Spot { level, column: end - 1 }] } else { before }
}

proof fn run_adds_up(tower: Tower, depth: Depth, level: Level, run: Course, end: Int) {
  require 0 <= end <= column_count and is_run_of(tower.courses[level], run)

  spec total = total_in(tower, depth, cells_of(run, level, end))
  claim total.weight == weight_of_course(run[..end], depth)
    and total.up == total.weight * (level * 500 + 250)
  claim total.push == push_of_course(run[..end])
    and total.push_up == total.push * (level * 500 + 250)
  claim total.across == range_list(0, end).sum(at => weight_at(run, depth, at) * (at * 500 + 250))

  decreases end

  if end > 0 {
    run_adds_up(tower, depth, level, run, end - 1)
    spec spot = Spot { level, column: end - 1 }
    if run[end - 1].is_masonry() {
      prove total
        == total_in(tower, depth, cells_of(run, level, end - 1))
          .plus(total_in(tower, depth, [spot]))
    }
  }
}

proof fn runs_are_listed(runs: [Course], pieces: [Piece], level: Level, spot: Spot) {
  require pieces.size == runs.size
    and every at, piece in pieces { piece.cells == cells_of(runs[at], level, column_count) }
  claim listings(pieces, spot) == if spot.level == level { runs_at(runs, spot.column) } else { 0 }
  decreases runs.size

  if runs.size > 0 {
    runs_are_listed(runs[..runs.size - 1], pieces[..runs.size - 1], level, spot)
  }
}

spec fn is_piece_for(run: Course, depth: Depth, level: Level, piece: Piece) -> Bool {
  piece.foot == run
    and piece.courses == 1
    and piece.load.total() == course_total(run, depth, level)
    and piece.cells == cells_of(run, level, column_count)
}

// The pieces have the masonry of one course, and that of the pieces above which are done.
spec fn have_taken_on(
  tower: Tower,
  depth: Depth,
  level: Level,
  pieces: [Piece],
  done: [Piece],
) -> Bool {
  opaque

  total_of(pieces) == total_of(done).plus(course_total(tower.courses[level], depth, level))
    and (every piece in pieces { is_true_to(tower, depth, level, piece) })
    and every spot: Spot {
      listings(pieces, spot)
        == listings(done, spot) + Int(spot.level == level and tower.at(spot).is_masonry())
    }
}

proof fn run_makes_a_piece(tower: Tower, depth: Depth, level: Level, run: Course, piece: Piece) {
  require is_run_of(tower.courses[level], run) and is_piece_for(run, depth, level, piece)
  claim is_true_to(tower, depth, level, piece)

  run_adds_up(tower, depth, level, run, column_count)
  prove every spot: Spot {
    piece.cells.has(spot) == (spot.level == level and run[spot.column].is_masonry())
  }

  prove every column in 0..column_count {
    piece.cells.has(Spot { level, column }) == run[column].is_masonry()
  }
}

proof fn runs_make_pieces(
  tower: Tower,
  depth: Depth,
  level: Level,
  runs: [Course],
  pieces: [Piece],
) {
  require are_runs_of(tower.courses[level], runs, column_count)
    and has_no_stray_bell(tower.courses[level])
  require pieces.size == runs.size
    and every at, piece in pieces { is_piece_for(runs[at], depth, level, piece) }
  claim have_taken_on(tower, depth, level, pieces, [])

  runs_share_the_load(tower.courses[level], depth, runs, column_count)
  runs_are_weighed(runs, pieces, level, depth)
  sum_same(
    runs,
    run => weight_of_course(run[..column_count], depth),
    run => weight_of_course(run, depth),
  )
  sum_same(runs, run => moment_before(run, depth, column_count), run => moment_across(run, depth))
  sum_same(runs, run => push_of_course(run[..column_count]), run => push_of_course(run))
  prove every at, piece in pieces { is_true_to(tower, depth, level, piece) } by {
    run_makes_a_piece(tower, depth, level, runs[at], piece)
  }

  prove every spot: Spot {
    listings(pieces, spot) == Int(spot.level == level and tower.at(spot).is_masonry())
  } by {
    runs_are_listed(runs, pieces, level, spot)
  }
}

proof fn runs_are_weighed(runs: [Course], pieces: [Piece], level: Level, depth: Depth) {
  require pieces.size == runs.size
    and every at, piece in pieces { piece.load.total() == course_total(runs[at], depth, level) }
  claim total_of(pieces).weight == runs.sum(run => weight_of_course(run, depth))
  claim total_of(pieces).across == runs.sum(run => moment_across(run, depth))
  claim total_of(pieces).up == total_of(pieces).weight * (level * 500 + 250)
  claim total_of(pieces).push == runs.sum(run => push_of_course(run))
  claim total_of(pieces).push_up == total_of(pieces).push * (level * 500 + 250)
  decreases runs.size

  if runs.size > 0 {
    runs_are_weighed(runs[..runs.size - 1], pieces[..runs.size - 1], level, depth)
  }
}

// The piece has the cells and the loads of an upper one and of those under it.
spec fn is_joined(joined: Piece, upper: Piece, lowers: [Piece]) -> Bool {
  joined.load.total() == upper.load.total().plus(total_of(lowers))
    and joined.cells == upper.cells + lowers.flat_map(lower => lower.cells)
    and joined.courses == courses_with(upper, lowers)
    and every column in 0..column_count { joined.foot[column] == foot_of(lowers, column) }
}

spec fn courses_with(upper: Piece, lowers: [Piece]) -> Int {
  last = lowers.last() else return upper.courses + 1
  max(courses_with(upper, lowers[..lowers.size - 1]), last.courses)
}

spec fn foot_of(lowers: [Piece], column: Column) -> Cell {
  last = lowers.last() else return Cell {}
  if last.foot[column].is_masonry() {
    last.foot[column]
  } else {
    foot_of(lowers[..lowers.size - 1], column)
  }
}

proof fn lowers_add_up(tower: Tower, depth: Depth, level: Level, upper: Piece, lowers: [Piece]) {
  require is_true_to(tower, depth, level + 1, upper)
    and every lower in lowers { is_true_to(tower, depth, level, lower) }

  spec cells = upper.cells + lowers.flat_map(lower => lower.cells)
  claim every spot in cells { is_masonry_from(tower, level, spot) }
  claim total_in(tower, depth, cells) == upper.load.total().plus(total_of(lowers))
  claim rises_to(cells, level + courses_with(upper, lowers))
  claim every spot: Spot {
    cells.count_of(spot) == upper.cells.count_of(spot) + listings(lowers, spot)
  }

  claim every spot: Spot {
    if spot.level == level {
      foot_of(lowers, spot.column) == if cells.has(spot) { tower.at(spot) } else { Cell {} }
    }
  }

  decreases lowers.size

  if lowers.last() is some(last) {
    spec rest = lowers[..lowers.size - 1]
    lowers_add_up(tower, depth, level, upper, rest)
    prove is_true_to(tower, depth, level, last)
    prove cells == (upper.cells + rest.flat_map(lower => lower.cells)) + last.cells
  }
}

proof fn takes_on_another(
  tower: Tower,
  depth: Depth,
  level: Level,
  pieces: [Piece],
  above: [Piece],
  done: Int,
  joined: Piece,
) {
  require 0 <= done < above.size and are_pieces_of(tower, depth, level + 1, above)
  require have_taken_on(tower, depth, level, pieces, above[..done])
  require is_joined(joined, above[done], under(above[done], pieces))
  claim have_taken_on(
    tower,
    depth,
    level,
    beside(above[done], pieces) + [joined],
    above[..done + 1],
  )

  spec upper = above[done]
  spec after = beside(upper, pieces) + [joined]
  totals_divide(pieces, upper)
  lowers_add_up(tower, depth, level, upper, under(upper, pieces))
  prove is_true_to(tower, depth, level, joined)
  prove every piece in after { is_true_to(tower, depth, level, piece) }
  prove total_of(after) == total_of(pieces).plus(upper.load.total())
  prove every spot: Spot {
    listings(after, spot) == listings(pieces, spot) + upper.cells.count_of(spot)
  }

  prove every spot: Spot {
    listings(above[..done + 1], spot) == listings(above[..done], spot) + upper.cells.count_of(spot)
  }
}

proof fn have_taken_on_all(
  tower: Tower,
  depth: Depth,
  level: Level,
  pieces: [Piece],
  above: [Piece],
) {
  require are_pieces_of(tower, depth, level + 1, above)
    and have_taken_on(tower, depth, level, pieces, above)
  claim are_pieces_of(tower, depth, level, pieces)
}
