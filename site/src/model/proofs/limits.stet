// The steps by which joining parts is proved not to overflow: no part outweighs the whole tower.
part of parts

spec fn is_not_negative(load: Load) -> Bool {
  load.weight >= 0 and load.across >= 0 and load.up >= 0 and load.push >= 0 and load.push_up >= 0
}

proof fn cells_have_weight(tower: Tower, depth: Depth, level: Int, part: Part) {
  require is_true_to(tower, depth, level, part)
  claim part.load.weight > 0 and is_not_negative(part.load)
  claim 0 < part.courses <= level_count - level

  prove every spot in part.cells {
    weight_in(tower, depth, spot) > 0 and push_of_cell(tower.at(spot)) >= 0
  }

  prove part.load.across >= 0 and part.load.up >= 0
  prove part.load.push >= 0
}

spec fn have_weight(parts: [Part]) -> Bool {
  every part in parts { is_not_negative(part.load) }
}

pub proof fn parts_are_in_range(tower: Tower, depth: Depth, level: Int, parts: [Part]) {
  require are_parts_of(tower, depth, level, parts)
  claim every part in parts { part.load.total().is_in_range() }

  tower_is_in_range(tower, depth, level)
  prove every part in parts { is_not_negative(part.load) } by {
    cells_have_weight(tower, depth, level, part)
  }
}

spec fn can_join(upper: Part, parts: [Part]) -> Bool {
  0 < upper.courses <= level_count
    and upper.load.total().is_in_range()
    and have_weight(parts)
    and total_of(parts).is_in_range()
}

proof fn has_room_for_another(
  tower: Tower,
  depth: Depth,
  level: Level,
  parts: [Part],
  above: [Part],
  done: Int,
) {
  require 0 <= done < above.size
    and are_parts_of(tower, depth, level + 1, above)
    and have_taken_on(tower, depth, level, parts, above[..done])
  claim can_join(above[done], parts)

  parts_are_in_range(tower, depth, level + 1, above)
  cells_have_weight(tower, depth, level + 1, above[done])
  prove every part in parts { is_not_negative(part.load) } by {
    cells_have_weight(tower, depth, level, part)
  }

  tower_is_in_range(tower, depth, level + 1)
  course_is_in_range(tower.courses[level], depth, level)
  prefix_is_less(above, done)
}

proof fn prefix_is_less(parts: [Part], end: Int) {
  require have_weight(parts) and 0 <= end <= parts.size
  claim total_of(parts[..end]).is_part_of(total_of(parts))
}

proof fn joining_stays_in_range(upper: Part, parts: [Part], end: Int) {
  require can_join(upper, parts) and 0 <= end <= parts.size
  claim total_of(under(upper, parts[..end])).is_in_range()

  under_is_less(upper, parts[..end])
}

proof fn under_is_less(upper: Part, parts: [Part]) {
  require have_weight(parts)
  claim total_of(under(upper, parts)).is_part_of(total_of(parts))
}
