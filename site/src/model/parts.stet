// Splits what's above each joint into the parts that stand by themselves.
//
// Totals alone would let one pinnacle balance another across thin air, or let a stone that lies
// beside the tower count as its buttress. So each part is also set against its own bearing.
import ./bearing { Bearing, contacts_between }
import ./bed { Bed }
import ./footing { is_loose, is_standing }
import ./loads {
  Load, Total, course_total, load_of, moment_across, total_above, weight_at, weight_of_course,
}
import ./tower { Cell, Course, Level, Spot, Tower, column_count, level_count }

part proofs/parts

// Masonry that's all joined together. `foot` is its lowest course, without the other parts' cells.
pub data Part { foot: Course, courses: Int, load: Load }

pub spec fn total_of(parts: [Part]) -> Total {
  Total {
    weight: parts.sum(part => part.load.weight),
    across: parts.sum(part => part.load.across),
    up: parts.sum(part => part.load.up),
  }
}

// Given the parts that stand on a course, returns those that stand on the joint under it.
pub fn extended_down(parts_above: [Part], tower: Tower, level: Level) -> List<Part> {
  proved require is_standing(tower) and total_of(parts_above) == total_above(tower, level + 1)
  claim total_of(result) == total_above(tower, level)

  var parts = parts_in_course(tower, level)
  for done, upper in parts_above {
    invariant total_of(parts)
      == total_of(parts_above[..done]).plus(course_total(tower.courses[level], level))

    set_down(edit parts, upper)
  }

  parts
}

fn parts_in_course(tower: Tower, level: Level) -> List<Part> {
  proved require is_standing(tower)
  claim total_of(result) == course_total(tower.courses[level], level)

  proof bells_have_stone(tower, level)
  runs = runs_in(tower.courses[level])
  parts = runs.map(run => Part { foot: run, courses: 1, load: load_of(run, level) })
  proof rise_alike(parts, level * 500 + 250)
  parts
}

// Joins a part from the course above to all those that it rests on.
fn set_down(edit parts: List<Part>, upper: Part) {
  claim total_of(parts) == total_of(old parts).plus(upper.load.total())

  var joined = Part { foot: nothing, courses: upper.courses + 1, load: upper.load }
  for done, part in parts {
    invariant joined.load.total() == upper.load.total().plus(total_of(under(upper, parts[..done])))

    if rests_on(upper, part) { joined.absorb(part) }
  }

  proof totals_divide(parts, upper)
  parts.retain(part => not rests_on(upper, part))
  parts.push(joined)
}

// Returns none if nothing is under the part.
pub fn Part.bed_on(self, below: Course, level: Level) -> Bed? {
  claim if result is some(bed) { bed.load == @load }

  bearing = try Bearing.on(contacts_between(@foot, below))
  Bed { level, courses: @courses, load: @load, bearing }
}

const nothing: Course = List.filled(column_count, Cell {})

// Each unbroken stretch of masonry, as a course of its own.
fn runs_in(course: Course) -> List<Course> {
  proved require has_no_stray_bell(course)
  claim weigh_as_much(result, course, column_count)

  var runs = List<Course>()
  for column, cell in course {
    invariant every run in runs {
      every later in column..column_count { run[later] == Cell {} }
    }

    invariant weigh_as_much(runs, course, column)

    if not cell.is_masonry() { continue }
    if column == 0 or not course[column - 1].is_masonry() { runs.push(nothing) }
    spec before = runs[runs.size - 1]
    runs[runs.size - 1][column] = cell
    proof adds_a_cell(before, runs[runs.size - 1], column)
  }

  runs
}

fn rests_on(upper: Part, lower: Part) -> Bool {
  contacts_between(upper.foot, lower.foot).any(material => material != :opening)
}

fn Part.absorb(edit self, other: Part) {
  claim @load.total() == (old @load).total().plus(other.load.total())

  for column, cell in other.foot {
    if cell.is_masonry() { @foot[column] = cell }
  }

  @courses = max(@courses, other.courses)
  @load = @load.plus(other.load)
}
