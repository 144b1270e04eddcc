// The steps by which joining pieces is proved not to overflow: no piece outweighs the whole tower.
part of pieces

spec fn is_not_negative(load: Load) -> Bool {
  load.weight >= 0 and load.across >= 0 and load.up >= 0 and load.push >= 0 and load.push_up >= 0
}

proof fn cells_have_weight(tower: Tower, depth: Depth, level: Int, piece: Piece) {
  require is_true_to(tower, depth, level, piece)
  claim piece.load.weight > 0 and is_not_negative(piece.load)
  claim 0 < piece.courses <= level_count - level

  prove every spot in piece.cells {
    weight_in(tower, depth, spot) > 0 and push_of_cell(tower.at(spot)) >= 0
  }

  prove piece.load.across >= 0 and piece.load.up >= 0
  prove piece.load.push >= 0
}

spec fn have_weight(pieces: [Piece]) -> Bool {
  every piece in pieces { is_not_negative(piece.load) }
}

pub proof fn pieces_are_in_range(tower: Tower, depth: Depth, level: Int, pieces: [Piece]) {
  require are_pieces_of(tower, depth, level, pieces)
  claim every piece in pieces { piece.load.total().is_in_range() }

  tower_is_in_range(tower, depth, level)
  prove every piece in pieces { is_not_negative(piece.load) } by {
    cells_have_weight(tower, depth, level, piece)
  }
}

spec fn can_join(upper: Piece, pieces: [Piece]) -> Bool {
  0 < upper.courses <= level_count
    and upper.load.total().is_in_range()
    and have_weight(pieces)
    and total_of(pieces).is_in_range()
}

proof fn has_room_for_another(
  tower: Tower,
  depth: Depth,
  level: Level,
  pieces: [Piece],
  above: [Piece],
  done: Int,
) {
  require 0 <= done < above.size
    and are_pieces_of(tower, depth, level + 1, above)
    and have_taken_on(tower, depth, level, pieces, above[..done])
  claim can_join(above[done], pieces)

  pieces_are_in_range(tower, depth, level + 1, above)
  cells_have_weight(tower, depth, level + 1, above[done])
  prove every piece in pieces { is_not_negative(piece.load) } by {
    cells_have_weight(tower, depth, level, piece)
  }

  tower_is_in_range(tower, depth, level + 1)
  course_is_in_range(tower.courses[level], depth, level)
  prefix_is_less(above, done)
}

proof fn prefix_is_less(pieces: [Piece], end: Int) {
  require have_weight(pieces) and 0 <= end <= pieces.size
  claim total_of(pieces[..end]).is_part_of(total_of(pieces))
}

proof fn joining_stays_in_range(upper: Piece, pieces: [Piece], end: Int) {
  require can_join(upper, pieces) and 0 <= end <= pieces.size
  claim total_of(under(upper, pieces[..end])).is_in_range()

  under_is_less(upper, pieces[..end])
}

proof fn under_is_less(upper: Piece, pieces: [Piece]) {
  require have_weight(pieces)
  claim total_of(under(upper, pieces)).is_part_of(total_of(pieces))
}
