// Proves that no tower's totals pass the limits. A course weighs less than 500 t.
part of loads

pub proof fn course_is_in_range(course: Course, level: Level) {
  spec total = course_total(course, level)
  claim 0 <= total.weight <= 500_000
    and 0 <= total.across <= 500_000 * reach_limit
    and 0 <= total.up <= 500_000 * reach_limit
  claim every cell in course {
    if cell.is_masonry() { total.weight > 0 }
  }

  sum_bounds(course, cell => cell.material.weight, 0, 1000)
}

pub proof fn tower_is_in_range(tower: Tower, level: Int) {
  require 0 <= level <= level_count

  spec (total, limit) = (total_above(tower, level), 500_000 * (level_count - level))
  claim 0 <= total.weight <= limit
    and 0 <= total.across <= limit * reach_limit
    and 0 <= total.up <= limit * reach_limit
  claim every above in level..level_count { weight_of_course(tower.courses[above]) <= total.weight }

  decreases level_count - level

  if level < level_count {
    tower_is_in_range(tower, level + 1)
    course_is_in_range(tower.courses[level], level)
    prove total == total_above(tower, level + 1).plus(course_total(tower.courses[level], level))
  }
}
