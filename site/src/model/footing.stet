// Finds what has no connection to the ground.
//
// A route to the ground runs along a course or down to the next one. It never runs up, since mortar
// can't carry stone that hangs from it, and never through a corner.
import ./painting { cleared }
import ./support { is_unbroken, reaches_support }
import ./tower { Cell, Spot, Tower, column_count, level_count }

pub spec fn is_grounded(tower: Tower, level: Int, column: Int) -> Bool {
  require 0 <= level < level_count
  decreases level

  any step_down in 0..column_count {
    is_unbroken(tower.courses[level], column, step_down)
      and (level == 0 or is_grounded(tower, level - 1, step_down))
  }
}

// The cell has masonry or a bell, and no route to the ground.
pub spec fn is_loose(tower: Tower, spot: Spot) -> Bool {
  tower.at(spot) != Cell {} and not is_grounded(tower, spot.level, spot.column)
}

pub spec fn is_standing(tower: Tower) -> Bool {
  every spot: Spot { not is_loose(tower, spot) }
}

pub fn loose_spots(tower: Tower) -> List<Spot> {
  claim every spot: Spot { result.has(spot) == is_loose(tower, spot) }

  var loose = List<Spot>()
  var is_firm = List.filled(column_count, true)
  for level, course in tower.courses {
    invariant every column in 0..column_count {
      is_firm[column] == (level == 0 or is_grounded(tower, level - 1, column))
    }

    invariant every spot: Spot {
      loose.has(spot) == (spot.level < level and is_loose(tower, spot))
    }

    is_firm = List.filled_by(
      column_count,
      column => reaches_support(course, column, below => is_firm[below]),
    )
    for column, cell in course {
      invariant every spot: Spot {
        is_done = spot.level < level or (spot.level == level and spot.column < column)
        loose.has(spot) == (is_done and is_loose(tower, spot))
      }

      if cell != Cell {} and not is_firm[column] { loose.push(Spot { level, column }) }
    }
  }

  loose
}

// However it's shaped, an island of cells that touches neither the ground nor any other masonry is
// never taken to be grounded. This doesn't depend on which ways a route may run.
pub proof fn islands_are_not_grounded(
  tower: Tower,
  island: Set<(Int, Int)>,
  level: Int,
  column: Int,
) {
  require 0 <= level < level_count and 0 <= column < column_count and island.has((level, column))
  require every up in 0..level_count {
    every across in 0..column_count {
      if island.has((up, across)) {
        up > 0
          and is_air_or_within(tower, island, up - 1, across)
          and is_air_or_within(tower, island, up, across - 1)
          and is_air_or_within(tower, island, up, across + 1)
      }
    }
  }

  claim not is_grounded(tower, level, column)
  decreases level

  course = tower.courses[level]
  prove every other in column..column_count {
    if is_unbroken(course, column, other) { island.has((level, other)) }
  }

  prove every gap in 0..column + 1 {
    if is_unbroken(course, column, column - gap) { island.has((level, column - gap)) }
  }

  prove every other in 0..column_count {
    if is_unbroken(course, column, other) { not is_grounded(tower, level - 1, other) }
  } by {
    if island.has((level - 1, other)) { islands_are_not_grounded(tower, island, level - 1, other) }
  }
}

spec fn is_air_or_within(tower: Tower, island: Set<(Int, Int)>, level: Int, column: Int) -> Bool {
  if 0 <= level < level_count and 0 <= column < column_count {
    island.has((level, column)) or not tower.courses[level][column].is_masonry()
  } else {
    true
  }
}

// Removing what's loose leaves nothing loose, so one press of its button is enough.
pub proof fn clearing_leaves_it_standing(tower: Tower, spots: [Spot]) {
  require every spot: Spot { spots.has(spot) == is_loose(tower, spot) }
  claim is_standing(cleared(tower, spots))

  spec after = cleared(tower, spots)
  prove every spot: Spot {
    if is_grounded(tower, spot.level, spot.column) { is_grounded(after, spot.level, spot.column) }
  } by {
    routes_are_kept(tower, after, spot)
  }
}

proof fn routes_are_kept(tower: Tower, after: Tower, from: Spot) {
  require every spot: Spot { is_loose(tower, spot) or after.at(spot) == tower.at(spot) }
  require is_grounded(tower, from.level, from.column)
  claim is_grounded(after, from.level, from.column)
  decreases from.level

  spec level = from.level
  prove every step_down in 0..column_count {
    if is_unbroken(tower.courses[level], from.column, step_down)
        and (level == 0 or is_grounded(tower, level - 1, step_down)) {
      is_unbroken(after.courses[level], from.column, step_down)
        and (level == 0 or is_grounded(after, level - 1, step_down))
    }
  } by {
    if level > 0 {
      routes_are_kept(tower, after, Spot { level: level - 1, column: step_down })
    }

    prove every column in 0..column_count {
      if from.column <= column <= step_down or step_down <= column <= from.column {
        after.at(Spot { level, column }).is_masonry()
      }
    } by {
      prove not is_loose(tower, Spot { level, column })
    }
  }
}
