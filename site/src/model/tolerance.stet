// Finds how much lean or wind a tower can take, by trying every setting.
import ./conditions { Conditions, max_lean, max_wind }
import ./survey { Joint }

// Both ends are included.
pub data Range { from: Int, to: Int }

// The settings at which every joint is closed, and at which every force is on the stone. A force
// moves steadily with either setting, so neither range has a gap.
pub data Tolerance { closed: Range?, on_stone: Range? }

// The leans that the tower can take in a given wind.
pub fn lean_tolerance(joints: [Joint], conditions: Conditions) -> Tolerance {
  var tolerance = Tolerance { closed: none, on_stone: none }
  for lean in -max_lean..=max_lean {
    tolerance.add(lean, joints, Conditions { ..conditions, lean })
  }

  tolerance
}

// The winds that the tower can take at a given lean.
pub fn wind_tolerance(joints: [Joint], conditions: Conditions) -> Tolerance {
  var tolerance = Tolerance { closed: none, on_stone: none }
  for wind in -max_wind..=max_wind {
    tolerance.add(wind, joints, Conditions { ..conditions, wind })
  }

  tolerance
}

fn Tolerance.add(edit self, setting: Int, joints: [Joint], conditions: Conditions) {
  var is_closed = true
  for joint in joints {
    match joint.state(conditions) {
      :outside => return
      :opening => is_closed = false
      :closed => {}
    }
  }

  @on_stone = Range { from: @on_stone?.from else setting, to: setting }
  if is_closed {
    @closed = Range { from: @closed?.from else setting, to: setting }
  }
}
