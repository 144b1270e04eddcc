// The steps from the parts above a joint to the beds that a Joint lists.
part of survey

spec fn are_beds_of(tower: Tower, level: Level, beds: [Bed]) -> Bool {
  total_on(beds) == total_above(tower, level)
    and (every bed in beds { is_under_a_piece(tower, level, bed) })
    and every column in 0..column_count {
      beds_at(beds, column) == Int(contact_at(tower, level, column) != :opening)
    }
}

spec fn is_bed_for(tower: Tower, level: Level, part: Part, bed: Bed) -> Bool {
  bed.level == level
    and bed.courses == part.courses
    and bed.load == part.load
    and every column in 0..column_count {
      bed.bearing.contacts[column]
        == if part.cells.has(Spot { level, column }) {
          contact_at(tower, level, column)
        } else {
          :opening
        }
    }
}

proof fn parts_make_beds(tower: Tower, level: Level, parts: [Part], beds: [Bed]) {
  require are_parts_of(tower, level, parts)
    and are_separate(tower, level, parts)
    and beds.size == parts.size
  require every at, bed in beds { is_bed_for(tower, level, parts[at], bed) }
  claim are_beds_of(tower, level, beds)

  prove every part in parts {
    every spot: Spot { part.cells.count_of(spot) <= 1 }
  } by {
    prove part.cells.count_of(spot) <= listings(parts, spot)
  }

  prove every at, bed in beds { is_under_a_piece(tower, level, bed) } by {
    prove is_true_to(tower, level, parts[at])
    spec piece = Piece { cells: parts[at].cells }
    prove is_bed_of_piece(tower, level, bed, piece.cells)
  }

  prove every column in 0..column_count {
    beds_at(beds, column) == Int(contact_at(tower, level, column) != :opening)
  } by {
    beds_share_a_contact(tower, level, parts, beds, column)
  }
}

proof fn beds_share_a_contact(
  tower: Tower,
  level: Level,
  parts: [Part],
  beds: [Bed],
  column: Column,
) {
  require beds.size == parts.size and every at, bed in beds {
    is_bed_for(tower, level, parts[at], bed)
      and parts[at].cells.count_of(Spot { level, column }) <= 1
  }

  claim beds_at(beds, column)
    == if contact_at(tower, level, column) != :opening {
      listings(parts, Spot { level, column })
    } else {
      0
    }

  decreases beds.size

  if beds.size > 0 {
    beds_share_a_contact(tower, level, parts[..beds.size - 1], beds[..beds.size - 1], column)
  }
}
