// Finds how much lean or wind a tower can take, by trying every setting.
import ./bed { Bed }
import ./conditions { Conditions, Lean, Wind, max_lean, max_wind }
import ./moments { wind_only_pushes }
import ./survey { Joint }

part proofs/tolerance

// Both ends are included.
pub data Range { from: Int, to: Int }

// The settings at which every joint is closed, and at which every force is on the stone. A force
// moves steadily with either setting, so neither range has a gap.
pub data Tolerance { closed: Range?, on_stone: Range? }

pub spec fn is_within(range: Range?, setting: Int) -> Bool {
  range is some(within) and within.from <= setting <= within.to
}

// The setting is in each range just when the joints say so, under the conditions that it makes.
pub spec fn is_right_about(
  tolerance: Tolerance,
  setting: Int,
  joints: [Joint],
  conditions: Conditions,
) -> Bool {
  is_within(tolerance.closed, setting) == are_closed(joints, conditions)
    and is_within(tolerance.on_stone, setting) == are_on_stone(joints, conditions)
}

pub spec fn are_closed(joints: [Joint], conditions: Conditions) -> Bool {
  opaque

  every joint in joints { joint.state(conditions) == :closed }
}

pub spec fn are_on_stone(joints: [Joint], conditions: Conditions) -> Bool {
  opaque

  every joint in joints { joint.state(conditions) != :outside }
}

// The leans that the tower can take in a given wind.
pub fn lean_tolerance(joints: [Joint], conditions: Conditions) -> Tolerance {
  claim every lean: Lean {
    is_right_about(result, lean, joints, Conditions { ..conditions, lean })
  }

  var tolerance = Tolerance { closed: none, on_stone: none }
  for lean in -max_lean..max_lean + 1 {
    // The ranges have just the safe leans among those tried so far.
    invariant is_right_before(tolerance, joints, conditions, :lean, lean)

    proof adds_a_setting(tolerance, joints, conditions, :lean, lean)
    tolerance.add(lean, joints, Conditions { ..conditions, lean })
  }

  tolerance
}

// The winds that the tower can take at a given lean.
pub fn wind_tolerance(joints: [Joint], conditions: Conditions) -> Tolerance {
  claim every wind: Wind {
    is_right_about(result, wind, joints, Conditions { ..conditions, wind })
  }

  var tolerance = Tolerance { closed: none, on_stone: none }
  for wind in -max_wind..max_wind + 1 {
    // The ranges have just the safe winds among those tried so far.
    invariant is_right_before(tolerance, joints, conditions, :wind, wind)

    proof adds_a_setting(tolerance, joints, conditions, :wind, wind)
    tolerance.add(wind, joints, Conditions { ..conditions, wind })
  }

  tolerance
}

fn Tolerance.add(edit self, setting: Int, joints: [Joint], conditions: Conditions) {
  claim self == with_setting(old self, setting, joints, conditions)

  var is_closed = true
  for joint in joints {
    match joint.state(conditions) {
      :outside => return
      :opening => is_closed = false
      :closed => {}
    }
  }

  @on_stone = Range { from: @on_stone?.from else setting, to: setting }
  if is_closed {
    @closed = Range { from: @closed?.from else setting, to: setting }
  }
}
