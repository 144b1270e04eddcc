// Splits what's above each joint into the pieces that stand by themselves.
//
// Totals alone would let one pinnacle balance another across thin air, or let a stone that lies
// beside the tower count as its buttress. So each piece is also set against its own bearing.
import ./bearing { Bearing, contacts_between }
import ./bed { Bed }
import ./footing { is_loose, is_standing }
import ./loads {
  Load, Total, course_is_in_range, course_total, load_of, moment_across, push_of_cell,
  push_of_course, total_above, tower_is_in_range, weight_at, weight_of_course,
}
import ./piece_spec {
  has_all_or_none, holds_together, is_masonry_from, splits_no_neighbours, rises_to, share_a_side,
  stands_apart, total_in, weight_in,
}
import ./tower { Cell, Column, Course, Depth, Level, Spot, Tower, column_count, level_count }

part proofs/limits
part proofs/pieces
part proofs/separation

// Masonry that's all joined together. `foot` is its lowest course, without the other pieces' cells.
// `cells` is only there for the claims, and is never worked out.
pub data Piece { foot: Course, courses: Int, load: Load, cells: ProofOnly<List<Spot>> }

// The piece's figures are those of its cells.
pub spec fn is_true_to(tower: Tower, depth: Depth, level: Int, piece: Piece) -> Bool {
  opaque

  (every spot in piece.cells { is_masonry_from(tower, level, spot) })
    and piece.load.total() == total_in(tower, depth, piece.cells)
    and rises_to(piece.cells, level + piece.courses)
    and every spot: Spot {
      if spot.level == level {
        piece.foot[spot.column] == if piece.cells.has(spot) { tower.at(spot) } else { Cell {} }
      }
    }
}

// How many times the pieces list a cell.
pub spec fn listings(pieces: [Piece], spot: Spot) -> Int {
  pieces.sum(piece => piece.cells.count_of(spot))
}

// The pieces have all the masonry from a level up, and have each cell once.
pub spec fn are_pieces_of(tower: Tower, depth: Depth, level: Int, pieces: [Piece]) -> Bool {
  opaque

  0 <= level <= level_count
    and total_of(pieces) == total_above(tower, depth, level)
    and (every piece in pieces { is_true_to(tower, depth, level, piece) })
    and every spot: Spot {
      listings(pieces, spot) == Int(is_masonry_from(tower, level, spot))
    }
}

pub spec fn total_of(pieces: [Piece]) -> Total {
  Total {
    weight: pieces.sum(piece => piece.load.weight),
    across: pieces.sum(piece => piece.load.across),
    up: pieces.sum(piece => piece.load.up),
    push: pieces.sum(piece => piece.load.push),
    push_up: pieces.sum(piece => piece.load.push_up),
  }
}

pub spec fn are_separate(tower: Tower, level: Int, pieces: [Piece]) -> Bool {
  every piece in pieces {
    holds_together(piece.cells) and stands_apart(tower, level, piece.cells)
  }
}

// Given the pieces that stand on a course, returns those that stand on the joint under it.
pub fn extended_down(
  pieces_above: [Piece],
  tower: Tower,
  depth: Depth,
  level: Level,
) -> List<Piece> {
  proved require is_standing(tower) and are_pieces_of(tower, depth, level + 1, pieces_above)
  proved require are_separate(tower, level + 1, pieces_above)
  claim are_pieces_of(tower, depth, level, result) and are_separate(tower, level, result)

  var pieces = pieces_in_course(tower, depth, level)
  for done, upper in pieces_above {
    invariant have_taken_on(tower, depth, level, pieces, pieces_above[..done])
    invariant are_separate_so_far(tower, level, pieces, pieces_above[..done])

    proof has_room_for_another(tower, depth, level, pieces, pieces_above, done)
    joined = joined_to(upper, pieces)
    proof takes_on_another(tower, depth, level, pieces, pieces_above, done, joined)
    proof stay_separate(tower, depth, level, pieces, pieces_above, done, joined)
    pieces.retain(piece => not rests_on(upper, piece))
    pieces.push(joined)
  }

  proof have_taken_on_all(tower, depth, level, pieces, pieces_above)
  proof end_up_separate(tower, depth, level, pieces, pieces_above)
  pieces
}

fn pieces_in_course(tower: Tower, depth: Depth, level: Level) -> List<Piece> {
  proved require is_standing(tower)
  claim have_taken_on(tower, depth, level, result, [])
    and are_separate_so_far(tower, level, result, [])

  proof bells_have_stone(tower, level)
  runs = runs_in(tower.courses[level])
  pieces = runs.map(run => piece_for(run, depth, level))
  proof runs_make_pieces(tower, depth, level, runs, pieces)
  proof runs_are_separate(tower, depth, level, runs, pieces)
  pieces
}

fn piece_for(run: Course, depth: Depth, level: Level) -> Piece {
  claim is_piece_for(run, depth, level, result)

  spec cells = cells_of(run, level, column_count)
  Piece { foot: run, courses: 1, load: load_of(run, depth, level), cells: proof_only(cells) }
}

// A piece from the course above, together with all those that it rests on.
fn joined_to(upper: Piece, pieces: [Piece]) -> Piece {
  proved require can_join(upper, pieces)
  claim is_joined(result, upper, under(upper, pieces))

  var joined = Piece { ..upper, foot: nothing, courses: upper.courses + 1 }
  for done, piece in pieces {
    invariant is_joined(joined, upper, under(upper, pieces[..done]))

    proof joining_stays_in_range(upper, pieces, done + 1)
    if rests_on(upper, piece) { joined.absorb(piece) }
  }

  joined
}

// Returns none if nothing is under the piece.
pub fn Piece.bed_on(self, below: Course, level: Level, depth: Depth) -> Bed? {
  proved require @load.total().is_in_range() and @load.weight > 0 and 0 < @courses <= level_count
  claim (result is none) == contacts_between(@foot, below).all(material => material == :opening)
  claim if result is some(bed) {
    bed.level == level
      and bed.courses == @courses
      and bed.depth == depth
      and bed.load == @load
      and bed.bearing.contacts == contacts_between(@foot, below)
  }

  bearing = try Bearing.on(contacts_between(@foot, below))
  Bed { level, courses: @courses, depth, load: @load, bearing }
}

const nothing: Course = List.filled(column_count, Cell {})

// Each unbroken stretch of masonry, as a course of its own.
fn runs_in(course: Course) -> List<Course> {
  proved require has_no_stray_bell(course)
  claim are_runs_of(course, result, column_count)
  claim every run in result { is_whole_run(course, run, column_count) }

  var runs = List<Course>()
  for column, cell in course {
    invariant every run in runs {
      every later in column..column_count { run[later] == Cell {} }
    }

    invariant every run in runs { is_whole_run(course, run, column) }
    invariant if column > 0 and course[column - 1].is_masonry() {
      runs.size > 0
        and every at, run in runs { run[column - 1].is_masonry() == (at == runs.size - 1) }
    }

    if not cell.is_masonry() { continue }
    spec before = runs
    if column == 0 or not course[column - 1].is_masonry() { runs.push(nothing) }
    spec started = runs
    runs[runs.size - 1][column] = cell
    proof last_run_grows(course, before, started, runs, column)
  }

  runs
}

fn rests_on(upper: Piece, lower: Piece) -> Bool {
  contacts_between(upper.foot, lower.foot).any(material => material != :opening)
}

fn Piece.absorb(edit self, other: Piece) {
  claim @load.total() == (old @load).total().plus(other.load.total())
  claim @courses == max(old @courses, other.courses) and @cells == old @cells + other.cells
  claim every column, cell in other.foot {
    @foot[column] == if cell.is_masonry() { cell } else { (old @foot)[column] }
  }

  for column, cell in other.foot {
    if cell.is_masonry() { @foot[column] = cell }
  }

  @courses = max(@courses, other.courses)
  @load = @load.plus(other.load)
  @cells = proof_only(@cells + other.cells)
}
