// Walks along a course to something that holds it up. Loose stone, overhangs and bridges are all
// found this way, and differ only in how far they look and in what counts as a support.
import ./tower { Column, Course, column_count }

// Both columns, and all between them, are masonry.
pub spec fn is_unbroken(course: Course, from: Int, to: Int) -> Bool {
  every column in 0..column_count {
    if from <= column <= to or to <= column <= from { course[column].is_masonry() }
  }
}

// Whether the masonry at a column runs unbroken to a support, within so many cells to its left or
// to its right. A support at the column itself counts.
pub fn reaches_support(
  course: Course,
  from: Column,
  is_support: fn(Column) -> Bool,
  left: Size = column_count,
  right: Size = column_count,
) -> Bool {
  claim result == any column in 0..column_count {
    from - left <= column <= from + right
      and is_unbroken(course, from, column)
      and is_support(column)
  }

  for column in from..min(from + right + 1, column_count) {
    if not course[column].is_masonry() { break }
    if is_support(column) { return true }
  }

  for column in reverse max(from - left, 0)..from + 1 {
    if not course[column].is_masonry() { break }
    if is_support(column) { return true }
  }

  false
}
