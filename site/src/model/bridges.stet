// Finds the weak masonry that bridges a gap. Whatever is joined is taken as one firm piece, so such
// a cell can tie two pieces together, and the model can't tell whether it would hold.
import ./support { is_unbroken, reaches_support }
import ./tower { Spot, Tower, column_count }

// The cell is rubble or weak mortar with an opening directly under it, and its own course runs
// unbroken from it, both left and right, to a cell that has masonry directly under it.
pub spec fn is_bridging(tower: Tower, spot: Spot) -> Bool {
  if spot.level == 0 { return false }
  (course, under) = (tower.courses[spot.level], tower.courses[spot.level - 1])
  (tower.at(spot).material is :rubble | :mortar)
    and under[spot.column].material == :opening
    and (any left in 0..spot.column {
      is_unbroken(course, spot.column, left) and under[left].is_masonry()
    })
    and any right in spot.column + 1..column_count {
      is_unbroken(course, spot.column, right) and under[right].is_masonry()
    }
}

pub fn bridging_spots(tower: Tower) -> List<Spot> {
  claim every spot: Spot { result.has(spot) == is_bridging(tower, spot) }

  weak = tower.spots_where(cell => cell.material is :rubble | :mortar)
  weak.filter(spot => spans_a_gap(tower, spot))
}

fn spans_a_gap(tower: Tower, spot: Spot) -> Bool {
  claim if tower.at(spot).material is :rubble | :mortar { result == is_bridging(tower, spot) }

  if spot.level == 0 { return false }
  (course, under) = (tower.courses[spot.level], tower.courses[spot.level - 1])
  not under[spot.column].is_masonry()
    and reaches_support(course, spot.column, column => under[column].is_masonry(), right: 0)
    and reaches_support(course, spot.column, column => under[column].is_masonry(), left: 0)
}
