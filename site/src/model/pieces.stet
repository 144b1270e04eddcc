// Says what a separate piece is, cell by cell, for the claims about a joint's parts. Nothing here
// runs.
import ./bearing { contact_at }
import ./bed { Bed }
import ./loads { Total }
import ./tower { Level, Spot, Tower, column_count }

pub spec data Piece { cells: List<Spot> }

pub spec fn is_masonry_from(tower: Tower, level: Int, spot: Spot) -> Bool {
  spot.level >= level and tower.at(spot).is_masonry()
}

// Some masonry from a level up, with no cell listed twice.
pub spec fn is_piece(tower: Tower, level: Int, cells: [Spot]) -> Bool {
  every spot in cells {
    is_masonry_from(tower, level, spot) and cells.count_of(spot) == 1
  }
}

pub spec fn total_in(tower: Tower, cells: [Spot]) -> Total {
  Total {
    weight: cells.sum(spot => weight_in(tower, spot)),
    across: cells.sum(spot => weight_in(tower, spot) * (spot.column * 500 + 250)),
    up: cells.sum(spot => weight_in(tower, spot) * (spot.level * 500 + 250)),
  }
}

pub spec fn weight_in(tower: Tower, spot: Spot) -> Int {
  tower.at(spot).material.weight + (tower.at(spot).bell?.weight else 0)
}

// The highest of the cells is in the course under `top`.
pub spec fn rises_to(cells: [Spot], top: Int) -> Bool {
  (every spot in cells { spot.level < top }) and any spot in cells { spot.level == top - 1 }
}

// The bed has the weight and the height of one piece, and bears only where that piece does.
pub spec fn is_bed_of_piece(tower: Tower, level: Level, bed: Bed, cells: [Spot]) -> Bool {
  is_piece(tower, level, cells)
    and bed.level == level
    and bed.load.total() == total_in(tower, cells)
    and rises_to(cells, level + bed.courses)
    and every column in 0..column_count {
      is_own = cells.has(Spot { level, column })
      bed.bearing.contacts[column]
        == if is_own { contact_at(tower, level, column) } else { :opening }
    }
}

pub spec fn is_under_a_piece(tower: Tower, level: Level, bed: Bed) -> Bool {
  opaque

  any piece: Piece { is_bed_of_piece(tower, level, bed, piece.cells) }
}
