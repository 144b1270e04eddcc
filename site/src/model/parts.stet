// Splits what's above each joint into the parts that stand by themselves.
//
// Totals alone would let one pinnacle balance another across thin air, or let a stone that lies
// beside the tower count as its buttress. So each part is also set against its own bearing.
import ./bearing { Bearing, contacts_between }
import ./bed { Bed }
import ./footing { is_loose, is_standing }
import ./loads {
  Load, Total, course_is_in_range, course_total, load_of, moment_across, push_of_cell,
  push_of_course, total_above, tower_is_in_range, weight_at, weight_of_course,
}
import ./pieces {
  has_all_or_none, holds_together, is_masonry_from, parts_no_neighbours, rises_to, share_a_side,
  stands_apart, total_in, weight_in,
}
import ./tower { Cell, Column, Course, Depth, Level, Spot, Tower, column_count, level_count }

part proofs/limits
part proofs/parts
part proofs/separation

// Masonry that's all joined together. `foot` is its lowest course, without the other parts' cells.
// `cells` is only there for the claims, and is never worked out.
pub data Part { foot: Course, courses: Int, load: Load, cells: ProofOnly<List<Spot>> }

// The part's figures are those of its cells.
pub spec fn is_true_to(tower: Tower, depth: Depth, level: Int, part: Part) -> Bool {
  opaque

  (every spot in part.cells { is_masonry_from(tower, level, spot) })
    and part.load.total() == total_in(tower, depth, part.cells)
    and rises_to(part.cells, level + part.courses)
    and every spot: Spot {
      if spot.level == level {
        part.foot[spot.column] == if part.cells.has(spot) { tower.at(spot) } else { Cell {} }
      }
    }
}

// How many times the parts list a cell.
pub spec fn listings(parts: [Part], spot: Spot) -> Int {
  parts.sum(part => part.cells.count_of(spot))
}

// The parts have all the masonry from a level up, and have each cell once.
pub spec fn are_parts_of(tower: Tower, depth: Depth, level: Int, parts: [Part]) -> Bool {
  opaque

  0 <= level <= level_count
    and total_of(parts) == total_above(tower, depth, level)
    and (every part in parts { is_true_to(tower, depth, level, part) })
    and every spot: Spot {
      listings(parts, spot) == Int(is_masonry_from(tower, level, spot))
    }
}

pub spec fn total_of(parts: [Part]) -> Total {
  Total {
    weight: parts.sum(part => part.load.weight),
    across: parts.sum(part => part.load.across),
    up: parts.sum(part => part.load.up),
    push: parts.sum(part => part.load.push),
    push_up: parts.sum(part => part.load.push_up),
  }
}

pub spec fn are_separate(tower: Tower, level: Int, parts: [Part]) -> Bool {
  every part in parts {
    holds_together(part.cells) and stands_apart(tower, level, part.cells)
  }
}

// Given the parts that stand on a course, returns those that stand on the joint under it.
pub fn extended_down(parts_above: [Part], tower: Tower, depth: Depth, level: Level) -> List<Part> {
  proved require is_standing(tower) and are_parts_of(tower, depth, level + 1, parts_above)
  proved require are_separate(tower, level + 1, parts_above)
  claim are_parts_of(tower, depth, level, result) and are_separate(tower, level, result)

  var parts = parts_in_course(tower, depth, level)
  for done, upper in parts_above {
    invariant have_taken_on(tower, depth, level, parts, parts_above[..done])
    invariant are_separate_so_far(tower, level, parts, parts_above[..done])

    proof has_room_for_another(tower, depth, level, parts, parts_above, done)
    joined = joined_to(upper, parts)
    proof takes_on_another(tower, depth, level, parts, parts_above, done, joined)
    proof stay_separate(tower, depth, level, parts, parts_above, done, joined)
    parts.retain(part => not rests_on(upper, part))
    parts.push(joined)
  }

  proof have_taken_on_all(tower, depth, level, parts, parts_above)
  proof end_up_separate(tower, depth, level, parts, parts_above)
  parts
}

fn parts_in_course(tower: Tower, depth: Depth, level: Level) -> List<Part> {
  proved require is_standing(tower)
  claim have_taken_on(tower, depth, level, result, [])
    and are_separate_so_far(tower, level, result, [])

  proof bells_have_stone(tower, level)
  runs = runs_in(tower.courses[level])
  parts = runs.map(run => part_for(run, depth, level))
  proof runs_make_parts(tower, depth, level, runs, parts)
  proof runs_are_separate(tower, depth, level, runs, parts)
  parts
}

fn part_for(run: Course, depth: Depth, level: Level) -> Part {
  claim is_part_for(run, depth, level, result)

  spec cells = cells_of(run, level, column_count)
  Part { foot: run, courses: 1, load: load_of(run, depth, level), cells: proof_only(cells) }
}

// A part from the course above, together with all those that it rests on.
fn joined_to(upper: Part, parts: [Part]) -> Part {
  proved require can_join(upper, parts)
  claim is_joined(result, upper, under(upper, parts))

  var joined = Part { ..upper, foot: nothing, courses: upper.courses + 1 }
  for done, part in parts {
    invariant is_joined(joined, upper, under(upper, parts[..done]))

    proof joining_stays_in_range(upper, parts, done + 1)
    if rests_on(upper, part) { joined.absorb(part) }
  }

  joined
}

// Returns none if nothing is under the part.
pub fn Part.bed_on(self, below: Course, level: Level, depth: Depth) -> Bed? {
  proved require @load.total().is_in_range() and @load.weight > 0 and 0 < @courses <= level_count
  claim (result is none) == contacts_between(@foot, below).all(material => material == :opening)
  claim if result is some(bed) {
    bed.level == level
      and bed.courses == @courses
      and bed.depth == depth
      and bed.load == @load
      and bed.bearing.contacts == contacts_between(@foot, below)
  }

  bearing = try Bearing.on(contacts_between(@foot, below))
  Bed { level, courses: @courses, depth, load: @load, bearing }
}

const nothing: Course = List.filled(column_count, Cell {})

// Each unbroken stretch of masonry, as a course of its own.
fn runs_in(course: Course) -> List<Course> {
  proved require has_no_stray_bell(course)
  claim are_runs_of(course, result, column_count)
  claim every run in result { is_whole_run(course, run, column_count) }

  var runs = List<Course>()
  for column, cell in course {
    invariant every run in runs {
      every later in column..column_count { run[later] == Cell {} }
    }

    invariant every run in runs { is_whole_run(course, run, column) }
    invariant if column > 0 and course[column - 1].is_masonry() {
      runs.size > 0
        and every at, run in runs { run[column - 1].is_masonry() == (at == runs.size - 1) }
    }

    if not cell.is_masonry() { continue }
    spec before = runs
    if column == 0 or not course[column - 1].is_masonry() { runs.push(nothing) }
    spec started = runs
    runs[runs.size - 1][column] = cell
    proof last_run_grows(course, before, started, runs, column)
  }

  runs
}

fn rests_on(upper: Part, lower: Part) -> Bool {
  contacts_between(upper.foot, lower.foot).any(material => material != :opening)
}

fn Part.absorb(edit self, other: Part) {
  claim @load.total() == (old @load).total().plus(other.load.total())
  claim @courses == max(old @courses, other.courses) and @cells == old @cells + other.cells
  claim every column, cell in other.foot {
    @foot[column] == if cell.is_masonry() { cell } else { (old @foot)[column] }
  }

  for column, cell in other.foot {
    if cell.is_masonry() { @foot[column] = cell }
  }

  @courses = max(@courses, other.courses)
  @load = @load.plus(other.load)
  @cells = proof_only(@cells + other.cells)
}
