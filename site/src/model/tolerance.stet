// Finds how much lean or wind a tower can take, by trying the settings one at a time.
import ./bed { Bed, Position }
import ./conditions { Conditions, Lean, Slider, Wind, limit_of, slid }
import ./moments { wind_only_pushes }
import ./pressure { crushing_has_no_gap, is_crushed, is_crushed_in }
import ./survey { Joint }

part proofs/tolerance

// Both ends are included.
pub data Range { from: Int, to: Int }

// The settings at which every joint is closed and nothing crushes, and those at which every force
// is on the stone. A force moves steadily with either setting, so neither range has a gap.
pub data Tolerance { closed: Range?, on_stone: Range? }

pub spec fn is_within(range: Range?, setting: Int) -> Bool {
  range is some(within) and within.from <= setting <= within.to
}

// The setting is in each range just when the joints say so, under the conditions that it makes.
pub spec fn is_right_about(
  tolerance: Tolerance,
  setting: Int,
  joints: [Joint],
  conditions: Conditions,
) -> Bool {
  is_within(tolerance.closed, setting)
      == (are_closed(joints, conditions) and are_uncrushed(joints, conditions))
    and is_within(tolerance.on_stone, setting) == are_on_stone(joints, conditions)
}

pub spec fn are_closed(joints: [Joint], conditions: Conditions) -> Bool {
  opaque

  every joint in joints { joint.state(conditions) == :closed }
}

pub spec fn are_uncrushed(joints: [Joint], conditions: Conditions) -> Bool {
  opaque

  every joint in joints {
    every bed in joint.pieces { not is_crushed(bed, conditions) }
  }
}

pub spec fn are_on_stone(joints: [Joint], conditions: Conditions) -> Bool {
  opaque

  every joint in joints { joint.state(conditions) != :outside }
}

// The leans that the tower can take in a given wind.
pub fn lean_tolerance(joints: [Joint], conditions: Conditions) -> Tolerance {
  claim every lean: Lean {
    is_right_about(result, lean, joints, Conditions { ..conditions, lean })
  }

  tolerance_along(:lean, joints, conditions)
}

// The winds that the tower can take at a given lean.
pub fn wind_tolerance(joints: [Joint], conditions: Conditions) -> Tolerance {
  claim every wind: Wind {
    is_right_about(result, wind, joints, Conditions { ..conditions, wind })
  }

  tolerance_along(:wind, joints, conditions)
}

fn tolerance_along(slider: Slider, joints: [Joint], conditions: Conditions) -> Tolerance {
  claim every setting in -limit_of(slider)..limit_of(slider) + 1 {
    is_right_about(result, setting, joints, slid(conditions, slider, setting))
  }

  var tolerance = Tolerance { closed: none, on_stone: none }
  for setting in -limit_of(slider)..limit_of(slider) + 1 {
    // The ranges have just the safe settings among those tried so far, leaving crushing aside.
    invariant is_right_before(tolerance, joints, conditions, slider, setting)

    proof adds_a_setting(tolerance, joints, conditions, slider, setting)
    tolerance.add(setting, joints, slid(conditions, slider, setting))
  }

  var closed = tolerance.closed
  for done, joint in joints {
    invariant is_cut_back(tolerance.closed, closed, joints[..done], [], conditions, slider)

    for index, bed in joint.pieces {
      invariant is_cut_back(
        tolerance.closed,
        closed,
        joints[..done],
        joint.pieces[..index],
        conditions,
        slider,
      )

      closed = short_of_crushing(closed, bed, conditions, slider)
    }
  }

  Tolerance { ..tolerance, closed }
}

// Pressures take too long to work out at every setting. But they're highest at the ends of a range
// in which the bed is closed, so it's enough to move each end in until the bed doesn't crush there.
fn short_of_crushing(closed: Range?, bed: Bed, conditions: Conditions, slider: Slider) -> Range? {
  proved require is_on_track(closed, slider)
    and every setting in -limit_of(slider)..limit_of(slider) + 1 {
      if is_within(closed, setting) { bed.state(slid(conditions, slider, setting)) == :closed }
    }

  claim is_on_track(result, slider)
  claim every setting in -limit_of(slider)..limit_of(slider) + 1 {
    is_within(result, setting)
      == (is_within(closed, setting) and not is_crushed(bed, slid(conditions, slider, setting)))
  }

  var range = try closed
  while is_crushed(bed, slid(conditions, slider, range.from)) {
    if range.from == range.to { return none }
    range.from += 1
  }

  while is_crushed(bed, slid(conditions, slider, range.to)) {
    invariant is_trimmed(closed, range, bed, conditions, slider)

    range.to -= 1
  }

  proof is_uncrushed_between(bed, conditions, slider, range)
  range
}

fn Tolerance.add(edit self, setting: Int, joints: [Joint], conditions: Conditions) {
  claim self == with_setting(old self, setting, joints, conditions)

  var is_closed = true
  for joint in joints {
    match joint.state(conditions) {
      :outside => return
      :opening => is_closed = false
      :closed => {}
    }
  }

  @on_stone = Range { from: @on_stone?.from else setting, to: setting }
  if is_closed {
    @closed = Range { from: @closed?.from else setting, to: setting }
  }
}
