// Says what a separate piece is, cell by cell, for the claims about those that pieces.stet finds.
// Nothing here runs.
import ./bearing { contact_at }
import ./bed { Bed }
import ./loads { Total, push_of_cell }
import ./tower { Depth, Level, Spot, Tower, column_count }

// Some cells. A claim can speak of every group, or of any.
pub spec data Group { cells: List<Spot> }

pub spec fn is_masonry_from(tower: Tower, level: Int, spot: Spot) -> Bool {
  spot.level >= level and tower.at(spot).is_masonry()
}

// A piece is masonry from a level up that's all joined together, and is joined to no more.
pub spec fn is_piece(tower: Tower, level: Int, cells: [Spot]) -> Bool {
  (every spot in cells {
    is_masonry_from(tower, level, spot) and cells.count_of(spot) == 1
  })
    and holds_together(cells)
    and stands_apart(tower, level, cells)
}

pub spec fn share_a_side(one: Spot, other: Spot) -> Bool {
  (one.level - other.level).abs() + (one.column - other.column).abs() == 1
}

// The cells can't be sorted into two groups without splitting two that share a side.
pub spec fn holds_together(cells: [Spot]) -> Bool {
  opaque

  every group: Group {
    if splits_no_neighbours(group.cells, cells) { has_all_or_none(group.cells, cells) }
  }
}

pub spec fn splits_no_neighbours(group: [Spot], cells: [Spot]) -> Bool {
  every one in cells {
    every other in cells {
      if share_a_side(one, other) { group.has(one) == group.has(other) }
    }
  }
}

pub spec fn has_all_or_none(group: [Spot], cells: [Spot]) -> Bool {
  every one in cells {
    every other in cells { group.has(one) == group.has(other) }
  }
}

// No other masonry from the level up shares a side with one of the cells.
pub spec fn stands_apart(tower: Tower, level: Int, cells: [Spot]) -> Bool {
  opaque

  every own in cells {
    every next: Spot {
      if share_a_side(own, next) and is_masonry_from(tower, level, next) { cells.has(next) }
    }
  }
}

pub spec fn total_in(tower: Tower, depth: Depth, cells: [Spot]) -> Total {
  Total {
    weight: cells.sum(spot => weight_in(tower, depth, spot)),
    across: cells.sum(spot => weight_in(tower, depth, spot) * (spot.column * 500 + 250)),
    up: cells.sum(spot => weight_in(tower, depth, spot) * (spot.level * 500 + 250)),
    push: cells.sum(spot => push_of_cell(tower.at(spot))),
    push_up: cells.sum(spot => push_of_cell(tower.at(spot)) * (spot.level * 500 + 250)),
  }
}

pub spec fn weight_in(tower: Tower, depth: Depth, spot: Spot) -> Int {
  tower.at(spot).material.weight * depth + (tower.at(spot).bell?.weight else 0)
}

// The highest of the cells is in the course under `top`.
pub spec fn rises_to(cells: [Spot], top: Int) -> Bool {
  (every spot in cells { spot.level < top }) and any spot in cells { spot.level == top - 1 }
}

// The bed has the weight, the push and the height of one piece, and bears only where that piece
// does.
pub spec fn is_bed_of_piece(
  tower: Tower,
  depth: Depth,
  level: Level,
  bed: Bed,
  cells: [Spot],
) -> Bool {
  is_piece(tower, level, cells)
    and bed.level == level
    and bed.depth == depth
    and bed.load.total() == total_in(tower, depth, cells)
    and rises_to(cells, level + bed.courses)
    and every column in 0..column_count {
      is_own = cells.has(Spot { level, column })
      bed.bearing.contacts[column]
        == if is_own { contact_at(tower, level, column) } else { :opening }
    }
}

pub spec fn is_under_a_piece(tower: Tower, depth: Depth, level: Level, bed: Bed) -> Bool {
  opaque

  any group: Group { is_bed_of_piece(tower, depth, level, bed, group.cells) }
}
