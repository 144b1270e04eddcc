// Surveys a tower as it would be with its bells silent. That's the same at every lean and wind, so
// the sliders needn't repeat it.
import ./footing { is_grounded, is_loose }
import ./hanging { with_every_way, with_way }
import ./survey { Joint, survey }
import ./tower { Depth, Level, Spot, Tower, column_count }

pub spec fn has_a_ringing_bell(tower: Tower) -> Bool {
  any spot: Spot { tower.at(spot).bell is some(bell) and bell.way != :fixed }
}

// There are none unless a bell rings.
pub fn silent_joints(tower: Tower, depth: Depth) -> List<Joint>? {
  claim if survey(tower, depth) returns :standing(_) {
    (result is not none) == has_a_ringing_bell(tower)
  }

  claim if result is some(joints) {
    survey(with_every_way(tower, :fixed), depth) is :standing(fixed) and identical(fixed, joints)
  }

  proof ringing_is_noticed(tower)
  if not tower.is_ringing() { return none }
  silent = with_every_way(tower, :fixed)
  proof silence_loosens_nothing(tower, silent)
  survey(silent, depth).joints()
}

proof fn ringing_is_noticed(tower: Tower) {
  claim tower.is_ringing() == has_a_ringing_bell(tower)

  if tower.courses.find_where(course => course.any(cell => cell.push() > 0)) is some(level)
      and tower.courses[level].find_where(cell => cell.push() > 0) is some(column) {
    only_a_ringing_bell_pushes(tower, Spot { level, column })
  }
}

proof fn only_a_ringing_bell_pushes(tower: Tower, spot: Spot) {
  require tower.at(spot).push() > 0
  claim has_a_ringing_bell(tower)
}

proof fn silence_loosens_nothing(tower: Tower, silent: Tower) {
  require every spot: Spot { silent.at(spot) == with_way(tower.at(spot), :fixed) }
  claim every spot: Spot { is_loose(silent, spot) == is_loose(tower, spot) } by {
    routes_match(tower, silent, spot.level)
  }
}

proof fn routes_match(tower: Tower, other: Tower, level: Level) {
  require every spot: Spot { other.at(spot).material == tower.at(spot).material }
  claim every column in 0..column_count {
    is_grounded(other, level, column) == is_grounded(tower, level, column)
  }

  decreases level

  if level > 0 { routes_match(tower, other, level - 1) }
  prove every column in 0..column_count {
    other.courses[level][column].is_masonry() == tower.courses[level][column].is_masonry()
  } by {
    material_matches(tower, other, Spot { level, column })
  }
}

proof fn material_matches(tower: Tower, other: Tower, here: Spot) {
  require every spot: Spot { other.at(spot).material == tower.at(spot).material }
  claim other.at(here).material == tower.at(here).material
}
