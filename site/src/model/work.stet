// Measures how much a repair changes.
import ./tower { Cell, Spot, Tower, column_count, level_count }

// The work that a repair takes, in cells of masonry and in bells.
pub data Work {
  added: Int = 0,
  replaced: Int = 0,
  removed: Int = 0,
  bells_hung: Int = 0,
  bells_taken_down: Int = 0,
  bells_rehung: Int = 0,
}

// What a repair does to a cell, given what was found there and what the repair has.
pub spec fn is_added(was: Cell, now: Cell) -> Bool {
  was.material == :opening and now.material != :opening
}

pub spec fn is_removed(was: Cell, now: Cell) -> Bool { is_added(now, was) }

pub spec fn is_replaced(was: Cell, now: Cell) -> Bool {
  was.material != :opening and now.material != :opening and was.material != now.material
}

pub spec fn is_hung(was: Cell, now: Cell) -> Bool {
  now.bell is not none and now.bell?.weight != was.bell?.weight
}

pub spec fn is_taken_down(was: Cell, now: Cell) -> Bool { is_hung(now, was) }

pub spec fn is_rehung(was: Cell, now: Cell) -> Bool {
  now.bell?.weight == was.bell?.weight and now.bell?.way != was.bell?.way
}

// How many of the grid's cells pass such a test.
pub spec fn cells_where(found: Tower, repair: Tower, is_counted: fn(Cell, Cell) -> Bool) -> Int {
  range_list(0, level_count).sum(level => in_course(found, repair, level, is_counted))
}

pub spec fn in_course(
  found: Tower,
  repair: Tower,
  level: Int,
  is_counted: fn(Cell, Cell) -> Bool,
) -> Int {
  claim result >= 0

  if not 0 <= level < level_count { return 0 }
  range_list(0, column_count)
    .count(column => is_counted(found.courses[level][column], repair.courses[level][column]))
}

pub fn work_for(found: Tower, repair: Tower) -> Work {
  claim result.added == cells_where(found, repair, is_added)
  claim result.replaced == cells_where(found, repair, is_replaced)
  claim result.removed == cells_where(found, repair, is_removed)
  claim result.bells_hung == cells_where(found, repair, is_hung)
  claim result.bells_taken_down == cells_where(found, repair, is_taken_down)
  claim result.bells_rehung == cells_where(found, repair, is_rehung)

  var work = Work {}
  for level, course in repair.courses {
    for column, after in course {
      before = found.courses[level][column]
      if before.material != after.material {
        if not before.is_masonry() {
          work.added += 1
        } else if not after.is_masonry() {
          work.removed += 1
        } else {
          work.replaced += 1
        }
      }

      if before.bell?.weight != after.bell?.weight {
        if after.bell is not none { work.bells_hung += 1 }
        if before.bell is not none { work.bells_taken_down += 1 }
      } else if before.bell != after.bell {
        work.bells_rehung += 1
      }
    }
  }

  work
}

// No change goes unlisted, so "nothing painted yet" is only said of a tower that's as it was found.
pub proof fn every_change_is_work(found: Tower, repair: Tower, spot: Spot) {
  claim if work_for(found, repair) returns work {
    if work == Work {} { repair.at(spot) == found.at(spot) }
  }

  each_cell_counts(found, repair, spot, is_added)
  each_cell_counts(found, repair, spot, is_replaced)
  each_cell_counts(found, repair, spot, is_removed)
  each_cell_counts(found, repair, spot, is_hung)
  each_cell_counts(found, repair, spot, is_taken_down)
  each_cell_counts(found, repair, spot, is_rehung)
}

proof fn each_cell_counts(
  found: Tower,
  repair: Tower,
  spot: Spot,
  is_counted: fn(Cell, Cell) -> Bool,
) {
  claim if is_counted(found.at(spot), repair.at(spot)) {
    cells_where(found, repair, is_counted) > 0
  }

  prove if is_counted(found.at(spot), repair.at(spot)) {
    in_course(found, repair, spot.level, is_counted) > 0
  } by {
    prove range_list(0, column_count)[spot.column] == spot.column
  }
}

// The cells whose material a repair has changed.
pub fn changed_spots(found: Tower, repair: Tower) -> List<Spot> {
  claim every spot: Spot {
    result.has(spot) == (repair.at(spot).material != found.at(spot).material)
  }

  repair.spots_where(_ => true).filter(spot => repair.at(spot).material != found.at(spot).material)
}
