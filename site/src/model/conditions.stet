// The lean and the wind. Both are positive towards the right.

pub const max_lean = 120
pub const max_wind = 200

// A lean is in millimetres sideways for each metre of height, and a wind is in km/h.
pub type Lean = Int where -max_lean <= it <= max_lean
pub type Wind = Int where -max_wind <= it <= max_wind

pub data Conditions { lean: Lean = 0, wind: Wind = 0 }

// Each of the two is set by a slider, which goes as far to the left as to the right.
pub type Slider = lean | wind

pub fn limit_of(slider: Slider) -> Int {
  if slider == :lean { max_lean } else { max_wind }
}

pub fn slid(conditions: Conditions, slider: Slider, setting: Int) -> Conditions {
  require -limit_of(slider) <= setting <= limit_of(slider)

  if slider == :lean {
    Conditions { ..conditions, lean: setting }
  } else {
    Conditions { ..conditions, wind: setting }
  }
}

// The wind's push on one course, for each metre of depth, to the nearest kilogram of force. It's
// ½ρv² on half a square metre, for air of 1.225 kg/m³ and a drag coefficient of 1.3, which comes to
// v² / 320.
pub fn push_of(wind: Wind) -> Int {
  claim (result * 320 - wind * wind.abs()).abs() <= 160

  push = (wind * wind + 160) / 320
  if wind < 0 { -push } else { push }
}

expect push_of(160) == 80
expect push_of(-100) == -31
expect push_of(0) == 0
