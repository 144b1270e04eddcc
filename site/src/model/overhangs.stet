// Finds the masonry that's a long way from anything under it. Only level joints are checked, so
// the model can't tell whether that would snap.
import ./support { is_unbroken, reaches_support }
import ./tower { Spot, Tower, column_count }

// This is in cells, and is the same whatever the material or its thickness.
pub const max_reach = 4

// The cell is masonry, and is more than four cells, through the unbroken masonry of its own course,
// from every cell that has masonry or the ground directly under it.
pub spec fn is_overhanging(tower: Tower, spot: Spot) -> Bool {
  tower.at(spot).is_masonry() and every column in 0..column_count {
    if is_unbroken(tower.courses[spot.level], spot.column, column)
        and (spot.level == 0 or tower.courses[spot.level - 1][column].is_masonry()) {
      (column - spot.column).abs() > 4
    }
  }
}

pub fn overhanging_spots(tower: Tower) -> List<Spot> {
  claim every spot: Spot { result.has(spot) == is_overhanging(tower, spot) }

  tower.spots_where(cell => cell.is_masonry()).filter(spot => not is_near_support(tower, spot))
}

fn is_near_support(tower: Tower, spot: Spot) -> Bool {
  claim if tower.at(spot).is_masonry() { result == not is_overhanging(tower, spot) }

  if spot.level == 0 { return true }
  (course, under) = (tower.courses[spot.level], tower.courses[spot.level - 1])
  reaches_support(
    course,
    spot.column,
    column => under[column].is_masonry(),
    left: max_reach,
    right: max_reach,
  )
}
