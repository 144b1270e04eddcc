// Proves that neither range has a gap: between two settings that are safe, so is every other.
part of tolerance

// This is `is_right_about`, leaving crushing aside.
spec fn has_right_states(
  tolerance: Tolerance,
  setting: Int,
  joints: [Joint],
  conditions: Conditions,
) -> Bool {
  is_within(tolerance.closed, setting) == are_closed(joints, conditions)
    and is_within(tolerance.on_stone, setting) == are_on_stone(joints, conditions)
}

spec fn with_setting(
  tolerance: Tolerance,
  setting: Int,
  joints: [Joint],
  conditions: Conditions,
) -> Tolerance {
  require Int.min_value() <= setting <= Int.max_value()

  Tolerance {
    closed: if are_closed(joints, conditions) {
      some(Range { from: tolerance.closed?.from else setting, to: setting })
    } else {
      tolerance.closed
    },
    on_stone: if are_on_stone(joints, conditions) {
      some(Range { from: tolerance.on_stone?.from else setting, to: setting })
    } else {
      tolerance.on_stone
    },
  }
}

// The tolerance has just the safe settings before `next`.
spec fn is_right_before(
  tolerance: Tolerance,
  joints: [Joint],
  conditions: Conditions,
  slider: Slider,
  next: Int,
) -> Bool {
  opaque

  first = -limit_of(slider)
  first <= next <= limit_of(slider) + 1
    and (if tolerance.closed is some(range) { first <= range.from <= range.to < next })
    and (if tolerance.on_stone is some(range) { first <= range.from <= range.to < next })
    and every setting in first..next {
      has_right_states(tolerance, setting, joints, slid(conditions, slider, setting))
    }
}

proof fn adds_a_setting(
  tolerance: Tolerance,
  joints: [Joint],
  conditions: Conditions,
  slider: Slider,
  next: Int,
) {
  require is_right_before(tolerance, joints, conditions, slider, next)
    and -limit_of(slider) <= next <= limit_of(slider)

  spec after = with_setting(tolerance, next, joints, slid(conditions, slider, next))
  claim is_right_before(after, joints, conditions, slider, next + 1)

  prove every setting in -limit_of(slider)..next {
    has_right_states(after, setting, joints, slid(conditions, slider, setting))
  } by {
    if tolerance.closed is some(range) and range.to < setting {
      settings_have_no_gap(joints, conditions, slider, range.to, setting, next)
    }

    if tolerance.on_stone is some(range) and range.to < setting {
      settings_have_no_gap(joints, conditions, slider, range.to, setting, next)
    }
  }
}

// Every force under the middle conditions falls between where it does under the other two.
spec fn is_between(one: Conditions, middle: Conditions, other: Conditions) -> Bool {
  every bed: Bed {
    every position: Position {
      bed.moment(one, position) <= bed.moment(middle, position) <= bed.moment(other, position)
        or bed.moment(other, position) <= bed.moment(middle, position) <= bed.moment(one, position)
    }
  }
}

spec fn has_no_gap(
  joints: [Joint],
  one: Conditions,
  middle: Conditions,
  other: Conditions,
) -> Bool {
  (if are_closed(joints, one) and are_closed(joints, other) { are_closed(joints, middle) })
    and if are_on_stone(joints, one) and are_on_stone(joints, other) {
      are_on_stone(joints, middle)
    }
}

proof fn between_has_no_gap(
  joints: [Joint],
  one: Conditions,
  middle: Conditions,
  other: Conditions,
) {
  require is_between(one, middle, other)
  claim has_no_gap(joints, one, middle, other)

  prove every bed: Bed {
    (if bed.state(one) == :closed and bed.state(other) == :closed { bed.state(middle) == :closed })
      and if bed.state(one) != :outside and bed.state(other) != :outside {
        bed.state(middle) != :outside
      }
  }
}

proof fn settings_have_no_gap(
  joints: [Joint],
  conditions: Conditions,
  slider: Slider,
  first: Int,
  setting: Int,
  last: Int,
) {
  require -limit_of(slider) <= first <= setting <= last <= limit_of(slider)

  spec (one, middle, other) = (
    slid(conditions, slider, first),
    slid(conditions, slider, setting),
    slid(conditions, slider, last),
  )
  claim has_no_gap(joints, one, middle, other)
  claim is_between(one, middle, other)

  if slider == :wind {
    prove every bed: Bed {
      bed.moment(one, :rest) <= bed.moment(middle, :rest) <= bed.moment(other, :rest)
    } by {
      wind_only_pushes(bed, :rest, conditions.lean, first, setting)
      wind_only_pushes(bed, :rest, conditions.lean, setting, last)
    }
  } else {
    leans_are_between(conditions.wind, first, setting, last)
  }

  between_has_no_gap(joints, one, middle, other)
}

proof fn leans_are_between(wind: Wind, first: Lean, lean: Lean, last: Lean) {
  require first <= lean <= last
  claim is_between(
    Conditions { lean: first, wind },
    Conditions { lean, wind },
    Conditions { lean: last, wind },
  )

  prove every bed: Bed {
    low = bed.moment(Conditions { lean: first, wind }, :rest)
    middle = bed.moment(Conditions { lean, wind }, :rest)
    high = bed.moment(Conditions { lean: last, wind }, :rest)
    low <= middle <= high or high <= middle <= low
  }
}

spec fn is_on_track(range: Range?, slider: Slider) -> Bool {
  if range is some(within) {
    -limit_of(slider) <= within.from <= within.to <= limit_of(slider)
  }
}

// What's left of the closed range is just where none of some joints and beds crushes.
spec fn is_cut_back(
  closed: Range?,
  left: Range?,
  joints: [Joint],
  beds: [Bed],
  conditions: Conditions,
  slider: Slider,
) -> Bool {
  is_on_track(left, slider) and every setting in -limit_of(slider)..limit_of(slider) + 1 {
    there = slid(conditions, slider, setting)
    is_within(left, setting)
      == (is_within(closed, setting)
        and are_uncrushed(joints, there)
        and every bed in beds { not is_crushed(bed, there) })
  }
}

// The range is part of the closed one, and the bed crushes in all the rest of that.
spec fn is_trimmed(
  closed: Range?,
  range: Range,
  bed: Bed,
  conditions: Conditions,
  slider: Slider,
) -> Bool {
  is_within(closed, range.from)
    and is_within(closed, range.to)
    and is_on_track(range, slider)
    and every setting in -limit_of(slider)..limit_of(slider) + 1 {
      if is_within(closed, setting) and not is_within(range, setting) {
        is_crushed(bed, slid(conditions, slider, setting))
      }
    }
}

proof fn is_uncrushed_between(bed: Bed, conditions: Conditions, slider: Slider, range: Range) {
  require is_on_track(range, slider)

  spec (first, last) = (slid(conditions, slider, range.from), slid(conditions, slider, range.to))

  require bed.state(first) == :closed and bed.state(last) == :closed
  require not is_crushed(bed, first) and not is_crushed(bed, last)

  claim every setting in range.from..range.to + 1 {
    not is_crushed(bed, slid(conditions, slider, setting))
  } by {
    settings_have_no_gap([], conditions, slider, range.from, setting, range.to)
    spec middle = slid(conditions, slider, setting)
    prove every position: Position { not is_crushed_in(bed, middle, position) } by {
      if bed.moment(first, position) <= bed.moment(last, position) {
        crushing_has_no_gap(bed, position, first, middle, last)
      } else {
        crushing_has_no_gap(bed, position, last, middle, first)
      }
    }
  }
}
