// The steps by which parts.stet is proved to lose nothing.
part of parts

spec fn under(upper: Part, parts: [Part]) -> [Part] { parts.filter(part => rests_on(upper, part)) }

spec fn beside(upper: Part, parts: [Part]) -> [Part] {
  parts.filter(part => not rests_on(upper, part))
}

spec fn has_no_stray_bell(course: Course) -> Bool {
  every cell in course { cell.is_masonry() or cell.bell is none }
}

proof fn bells_have_stone(tower: Tower, level: Level) {
  require is_standing(tower)
  claim has_no_stray_bell(tower.courses[level])

  prove every column in 0..column_count { not is_loose(tower, Spot { level, column }) }
}

// The runs have the weight and the moment of the course's columns before `end`.
spec fn weigh_as_much(runs: [Course], course: Course, end: Int) -> Bool {
  0 <= end <= column_count
    and runs.sum(run => weight_of_course(run)) == weight_of_course(course[..end])
    and runs.sum(run => moment_across(run))
      == range_list(0, end).sum(at => weight_at(course, at) * (at * 500 + 250))
}

proof fn rise_alike(parts: [Part], height: Int) {
  require every part in parts { part.load.up == part.load.weight * height }
  claim total_of(parts).up == total_of(parts).weight * height

  sum_scaled(parts, height, part => part.load.weight, part => part.load.up)
}

proof fn totals_divide(parts: [Part], upper: Part) {
  claim total_of(parts) == total_of(under(upper, parts)).plus(total_of(beside(upper, parts)))
}

proof fn adds_a_cell(before: Course, after: Course, column: Int) {
  require 0 <= column < column_count and before[column] == Cell {}
  require after == before.with_item_at(column, after[column])
  claim weight_of_course(after) == weight_of_course(before) + weight_at(after, column)
  claim moment_across(after)
    == moment_across(before) + weight_at(after, column) * (column * 500 + 250)

  sum_differs_at(
    range_list(0, column_count),
    column,
    at => weight_at(after, at) * (at * 500 + 250),
    at => weight_at(before, at) * (at * 500 + 250),
  )
}
