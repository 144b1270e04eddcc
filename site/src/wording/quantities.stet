// Puts the model's numbers into the units that the page uses, such as "1.50 t" or "0.25 m left".
import math { pi }
import ../model/conditions { Lean, Wind, max_lean, max_wind }
import ../model/tolerance { Range }
import ../model/tower { Depth, cell_size }

// Masonry weighs a multiple of 10 kg, and 5 kg always rounds up. So the masonry and the bells that
// are shown add up to the load that's shown.
pub fn tonnes(kilograms: Int) -> Text { tonnes_of_force(F64((kilograms + 5) / 10 * 10)) }

pub fn tonnes_of_force(kilograms: F64) -> Text { "{(kilograms / 1000.0).to_fixed(2)} t" }

pub fn metres(millimetres: F64) -> Text { "{(millimetres / 1000.0).to_fixed(2)} m" }

// A cell is half a metre square.
pub fn volume(cells: Int, depth: Depth) -> Text { "{(F64(cells * depth) / 4.0).to_fixed(2)} m³" }

pub fn height_of(level: Int) -> Text { "{(F64(level * cell_size) / 1000.0).to_fixed(1)} m" }

// Finishes a phrase such as "the joint …".
pub fn place_of(level: Int) -> Text {
  if level == 0 { "at the base" } else { "{height_of(level)} up" }
}

pub fn percent(share: F64) -> Text { "{(share * 100.0).to_fixed(0)}%" }

pub fn percent_or_dash(share: F64?) -> Text { percent(share else return "–") }

// A distance to one side, such as "0.25 m left".
pub fn sideways(millimetres: F64) -> Text {
  if millimetres.abs() < 5.0 { return "0.00 m" }
  "{metres(millimetres.abs())} {if millimetres < 0.0 { "left" } else { "right" }}"
}

pub fn lean_text(lean: Lean) -> Text {
  if lean == 0 { return "upright" }
  degrees = (F64(lean.abs()) / 1000.0).atan() * 180.0 / pi
  "{degrees.to_fixed(2)}° {if lean < 0 { "left" } else { "right" }}"
}

pub fn wind_text(wind: Wind) -> Text {
  if wind == 0 { return "calm" }
  "{wind.abs()} km/h from the {if wind < 0 { "right" } else { "left" }}"
}

pub fn lean_range(range: Range?) -> Text {
  Range { from, to } = range else return "never in this wind"
  if from == -max_lean and to == max_lean { return "at every lean tried" }
  "{lean_limit(from)} to {lean_limit(to)}"
}

fn lean_limit(lean: Lean) -> Text { lean_text(lean).replace("°", "°{beyond(lean, max_lean)}") }

// A range that doesn't include calm is one in which the wind holds the tower up.
pub fn wind_range(range: Range?) -> Text {
  Range { from, to } = range else return "never at this lean"
  if from == -max_wind and to == max_wind { return "in every wind tried" }
  if from > 0 { return "only in {from} to {wind_text(to)}" }
  if to < 0 { return "only in {-to} to {wind_text(from)}" }
  "up to {to}{beyond(to, max_wind)} km/h from the left, {-from}{beyond(from, max_wind)} from the right"
}

// Marks an end of a range that's only the end of the slider.
fn beyond(setting: Int, limit: Int) -> Str {
  if setting.abs() == limit { "+" } else { "" }
}

// These follow the Beaufort scale.
pub table wind_name(speed: Int) -> Str {
  0        => "Still air"
  1..=49   => "A breeze"
  50..=88  => "A gale"
  89..=117 => "A storm"
  else     => "A hurricane"
}

expect tonnes(183_250) == "183.25 t" and tonnes(1004) == "1.00 t" and tonnes(1005) == "1.01 t"
expect sideways(-254.0) == "0.25 m left" and sideways(-4.0) == "0.00 m"
expect lean_text(70) == "4.00° right" and lean_text(-120) == "6.84° left"
expect wind_text(-80) == "80 km/h from the right"
expect lean_range(Range { from: -35, to: 0 }) == "2.00° left to upright"
expect wind_range(Range { from: -142, to: 70 }) == "up to 70 km/h from the left, 142 from the right"
expect wind_range(Range { from: -200, to: -90 }) == "only in 90 to 200 km/h from the right"
expect wind_range(Range { from: 30, to: 90 }) == "only in 30 to 90 km/h from the left"
expect lean_range(Range { from: -120, to: 70 }) == "6.84°+ left to 4.00° right"
