// Splits what's above each joint into the parts that stand by themselves.
//
// Totals alone would let one pinnacle balance another across thin air, or let a stone that lies
// beside the tower count as its buttress. So each part is also set against its own bearing.
import ./bearing { Bearing, contacts_between }
import ./bed { Bed }
import ./loads { Load, load_of }
import ./tower { Cell, Course, Level, column_count }

// Masonry that's all joined together. `foot` is its lowest course, without the other parts' cells.
pub data Part { foot: Course, courses: Int, load: Load }

// Given the parts that stand on a course, returns those that stand on the joint under it.
pub fn extended_down(parts_above: [Part], course: Course, level: Level) -> List<Part> {
  var parts = runs_in(course).map(run => Part { foot: run, courses: 1, load: load_of(run, level) })
  for upper in parts_above {
    var joined = Part { foot: nothing, courses: upper.courses + 1, load: upper.load }
    for part in parts {
      if rests_on(upper, part) { joined.absorb(part) }
    }

    parts.retain(part => not rests_on(upper, part))
    parts.push(joined)
  }

  parts
}

// Returns none if nothing is under the part.
pub fn Part.bed_on(self, below: Course, level: Level) -> Bed? {
  bearing = try Bearing.on(contacts_between(@foot, below))
  Bed { level, courses: @courses, load: @load, bearing }
}

const nothing: Course = List.filled(column_count, Cell {})

// Each unbroken stretch of masonry, as a course of its own.
fn runs_in(course: Course) -> List<Course> {
  var runs = List<Course>()
  for column, cell in course {
    if not cell.is_masonry() { continue }
    if column == 0 or not course[column - 1].is_masonry() { runs.push(nothing) }
    runs[runs.size - 1][column] = cell
  }

  runs
}

fn rests_on(upper: Part, lower: Part) -> Bool {
  contacts_between(upper.foot, lower.foot).any(material => material != :opening)
}

fn Part.absorb(edit self, other: Part) {
  for column, cell in other.foot {
    if cell.is_masonry() { @foot[column] = cell }
  }

  @courses = max(@courses, other.courses)
  @load = @load.plus(other.load)
}
