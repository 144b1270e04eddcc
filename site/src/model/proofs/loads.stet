// Proves that no tower's totals pass the limits. A course weighs less than 500 t, and its bells
// push with less than 600 t.
part of loads

pub proof fn course_is_in_range(course: Course, depth: Depth, level: Level) {
  spec total = course_total(course, depth, level)
  claim 0 <= total.weight <= 500_000
    and 0 <= total.across <= 500_000 * reach_limit
    and 0 <= total.up <= 500_000 * reach_limit
  claim 0 <= total.push <= 1_200_000 and 0 <= total.push_up <= 1_200_000 * reach_limit
  claim every cell in course {
    if cell.is_masonry() { total.weight > 0 }
  }

  sum_bounds(course, cell => cell.material.weight * depth, 0, 7200)
}

pub proof fn tower_is_in_range(tower: Tower, depth: Depth, level: Int) {
  require 0 <= level <= level_count

  spec (total, limit) = (total_above(tower, depth, level), 1_200_000 * (level_count - level))
  claim 0 <= total.weight <= limit
    and 0 <= total.across <= limit * reach_limit
    and 0 <= total.up <= limit * reach_limit
    and 0 <= total.push <= limit
    and 0 <= total.push_up <= limit * reach_limit
  claim every above in level..level_count {
    weight_of_course(tower.courses[above], depth) <= total.weight
  }

  decreases level_count - level

  if level < level_count {
    tower_is_in_range(tower, depth, level + 1)
    course_is_in_range(tower.courses[level], depth, level)
    prove total
      == total_above(tower, depth, level + 1).plus(course_total(tower.courses[level], depth, level))
  }
}
