// Proves that a closed joint can't crush between two settings at which it doesn't. Rounding never
// changes the order of two numbers, so each step of the beam formula keeps the middle one between
// the other two.
part of pressure

spec fn crushes_at(bed: Bed, column: Column, force_at: F64) -> Bool {
  bed.bearing.contacts[column] != :opening
    and closed_contact(bed, column, force_at).strength_used() > 1.0
}

// The limit keeps all three from being infinite.
spec fn are_in_order(one: F64, middle: F64, other: F64, limit: F64) -> Bool {
  -limit <= one <= middle <= other <= limit or -limit <= other <= middle <= one <= limit
}

proof fn scaling_keeps_order(one: F64, middle: F64, other: F64, factor: F64) {
  require are_in_order(one, middle, other, 1e30) and -1e10 <= factor <= 1e10
  claim are_in_order(factor * one, factor * middle, factor * other, 1e41)
}

proof fn division_keeps_order(low: F64, high: F64, divisor: F64) {
  require -1e41 <= low <= high <= 1e41 and 1.0 <= divisor <= 1e25
  claim low / divisor <= high / divisor
}

proof fn quotients_are_in_order(one: F64, middle: F64, other: F64, divisor: F64) {
  require are_in_order(one, middle, other, 1e29) and 1.0 <= divisor <= 1e25
  claim are_in_order(one / divisor, middle / divisor, other / divisor, 1e30)
}

proof fn conversion_keeps_order(low: Int, high: Int) {
  require -9_000_000_000_000_000 <= low <= high <= 9_000_000_000_000_000
  claim -9e15 <= F64(low) <= F64(high) <= 9e15
}

proof fn force_keeps_order(
  bed: Bed,
  position: Position,
  one: Conditions,
  middle: Conditions,
  other: Conditions,
) {
  require bed.moment(one, position) <= bed.moment(middle, position) <= bed.moment(other, position)
  claim -1e19
    <= bed.force_at(one, position)
    <= bed.force_at(middle, position)
    <= bed.force_at(other, position)
    <= 1e19

  spec (low, mid, high) =
    (bed.moment(one, position), bed.moment(middle, position), bed.moment(other, position))
  spec weight = F64(1000 * bed.load.weight)
  conversion_keeps_order(low, mid)
  conversion_keeps_order(mid, high)
  prove 1.0 <= weight <= 1e15
  division_keeps_order(F64(low), F64(mid), weight)
  division_keeps_order(F64(mid), F64(high), weight)
}

proof fn pressure_has_no_hump(
  bed: Bed,
  material: Material,
  place: Int,
  one: F64,
  middle: F64,
  other: F64,
) {
  require 0 <= place <= 14_000 and -1e19 <= one <= middle <= other <= 1e19
  claim are_in_order(
    closed_pressure(bed, material, place, one),
    closed_pressure(bed, material, place, middle),
    closed_pressure(bed, material, place, other),
    1e41,
  )

  spec section = bed.bearing.section
  spec fixed = F64(section.second_moment - 12 * place * section.moment)
  spec rate = F64(12 * (place * section.area - section.moment))
  prove -1e13 <= fixed <= 1e13 and -1e8 <= rate <= 1e8
  scaling_keeps_order(one, middle, other, rate)
  prove are_in_order(rate * one, rate * middle, rate * other, 1e28)
  prove are_in_order(fixed + rate * one, fixed + rate * middle, fixed + rate * other, 1e29)
  conversion_keeps_order(1, section.spread())
  prove 1.0 <= F64(cell_size) * F64(section.spread()) <= 1e25
  spec (low, mid, high) = (
    section.squeeze_at(place, one),
    section.squeeze_at(place, middle),
    section.squeeze_at(place, other),
  )
  quotients_are_in_order(
    fixed + rate * one,
    fixed + rate * middle,
    fixed + rate * other,
    F64(cell_size) * F64(section.spread()),
  )
  prove are_in_order(low, mid, high, 1e30)
  scaling_keeps_order(low, mid, high, F64(material.stiffness) * weight_per_metre(bed) * gravity)
}

proof fn contact_has_no_hump(bed: Bed, column: Column, one: F64, middle: F64, other: F64) {
  require -1e19 <= one <= middle <= other <= 1e19 and crushes_at(bed, column, middle)
  claim crushes_at(bed, column, one) or crushes_at(bed, column, other)

  spec material = bed.bearing.contacts[column]
  pressure_has_no_hump(bed, material, column * cell_size, one, middle, other)
  pressure_has_no_hump(bed, material, (column + 1) * cell_size, one, middle, other)
  spec peak = closed_contact(bed, column, middle).peak()
  prove peak <= closed_contact(bed, column, one).peak()
    or peak <= closed_contact(bed, column, other).peak()
  spec (first, last) =
    (closed_contact(bed, column, one).peak(), closed_contact(bed, column, other).peak())
  prove -1e41 <= peak <= 1e41 and first <= 1e41 and last <= 1e41
  prove 1.0 <= F64(material.strength) <= 1e25
  if peak <= first {
    division_keeps_order(peak, first, F64(material.strength))
  } else {
    division_keeps_order(peak, last, F64(material.strength))
  }
}

pub proof fn crushing_has_no_gap(
  bed: Bed,
  position: Position,
  one: Conditions,
  middle: Conditions,
  other: Conditions,
) {
  require bed.state_in(one, position) == :closed and bed.state_in(other, position) == :closed
  require bed.moment(one, position) <= bed.moment(middle, position) <= bed.moment(other, position)
  claim if is_crushed_in(bed, middle, position) {
    is_crushed_in(bed, one, position) or is_crushed_in(bed, other, position)
  }

  prove bed.state_in(middle, position) == :closed

  force_keeps_order(bed, position, one, middle, other)
  prove every column: Column {
    if crushes_at(bed, column, bed.force_at(middle, position)) {
      crushes_at(bed, column, bed.force_at(one, position))
        or crushes_at(bed, column, bed.force_at(other, position))
    }
  } by {
    contact_has_no_hump(
      bed,
      column,
      bed.force_at(one, position),
      bed.force_at(middle, position),
      bed.force_at(other, position),
    )
  }
}
