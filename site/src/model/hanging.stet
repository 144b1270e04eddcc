// Hangs bells, changes them, and takes them down.
import ./painting { Place }
import ./tower {
  Bell, BellSize, Cell, Spot, Tower, Way, cell_size, column_count, comes_before, level_count,
}

// Where a press with a bell would act: at the bell that's there, or else at the stone overhead.
pub fn hook_for(tower: Tower, place: Place) -> Spot? {
  spot = try place.spot()
  if tower.hooks().last_where(hook => covers(tower, hook, spot)) is some(hook) { return hook }
  stone_over(tower, spot)
}

// Pressing a bell with a tool of its own weight takes it down, and any other changes just its
// weight. A bell that's hung where there was none is fixed.
pub fn toggled(take tower: Tower, hook: Spot, size: BellSize) -> Tower {
  spec before = (old tower).at(hook).bell
  claim result.at(hook).bell?.weight
    == if before?.weight == size.weight { none } else { some(size.weight) }
  claim if before is none { result.at(hook).bell?.way == Way.fixed }
  claim result.at(hook).material == (old tower).at(hook).material
  claim every spot: Spot { spot == hook or result.at(spot) == (old tower).at(spot) }

  // No press of any tool changes how a bell rings.
  claim every spot: Spot {
    if (old tower).at(spot).bell is some(was) and result.at(spot).bell is some(now) {
      now.way == was.way
    }
  }

  bell = tower.at(hook).bell else return with_bell(tower, hook, size.bell())
  is_same = bell.weight == size.weight
  with_bell(tower, hook, if is_same { none } else { Bell { ..bell, weight: size.weight } })
}

pub fn with_bell(take tower: Tower, hook: Spot, bell: Bell?) -> Tower {
  claim result.at(hook) == Cell { material: (old tower).at(hook).material, bell }
  claim every spot: Spot { spot == hook or result.at(spot) == (old tower).at(spot) }

  tower.courses[hook.level][hook.column].bell = bell
  tower
}

// Every bell is set to the one way, and nothing else changes.
pub fn with_every_way(take tower: Tower, way: Way) -> Tower {
  claim every spot: Spot { result.at(spot) == with_way((old tower).at(spot), way) }

  for level in 0..level_count {
    for column in 0..column_count {
      invariant every spot: Spot {
        was = (old tower).at(spot)
        tower.at(spot) == if comes_before(spot, level, column) { with_way(was, way) } else { was }
      }

      if edit tower.courses[level][column].bell is some(bell) { bell.way = way }
    }
  }

  tower
}

pub spec fn with_way(cell: Cell, way: Way) -> Cell {
  bell = cell.bell else return cell
  Cell { material: cell.material, bell: Bell { weight: bell.weight, way } }
}

// Whether a spot is the hook of a bell, or has its middle in the square that the bell fills.
fn covers(tower: Tower, hook: Spot, spot: Spot) -> Bool {
  diameter = (tower.at(hook).bell else return false).diameter()
  down = (hook.level - spot.level) * cell_size - cell_size / 2
  across = (spot.column - hook.column).abs() * cell_size
  spot == hook or (0 < down <= diameter and across <= diameter / 2)
}

// The first masonry from a spot up, as long as there's an opening under it for the bell.
fn stone_over(tower: Tower, spot: Spot) -> Spot? {
  for level in spot.level..level_count {
    if not tower.courses[level][spot.column].is_masonry() { continue }
    is_clear = level > 0 and not tower.courses[level - 1][spot.column].is_masonry()
    return if is_clear { Spot { level, column: spot.column } } else { none }
  }

  none
}
