import ./conditions { max_lean, max_wind }
import ./findings { findings_for }
import ./sketches { Plan, Sketch, extreme_towers }
import ./survey { joints_in }
import ./tower { Depth, Tower, pictured }

fn pier() -> List<Joint> { joints_in(pictured(List<Str>.filled(20, "##"))) }

test "a pier 1 m wide and 10 m high opens past 33 mm/m, and tips at 100" {
  expect lean_tolerance(pier(), Conditions {})
    == Tolerance { closed: Range { from: -33, to: 33 }, on_stone: Range { from: -99, to: 99 } }
}

test "a wind shifts the leans that it can take" {
  // 20 kg on each of 20 courses, 5 m up, moves 24 t by 83 mm.
  expect lean_tolerance(pier(), Conditions { wind: 80 }).closed == Range { from: -49, to: 16 }
}

test "a lean shifts the winds that it can take" {
  // The lean uses 100 of the 166 mm, which leaves 15 kg a course one way and 63 kg the other.
  expect wind_tolerance(pier(), Conditions { lean: 20 }).closed == Range { from: -142, to: 70 }
}

test "an overhang that's outside at every setting has no range" {
  joints = joints_in(pictured(["#####", "#...."]))
  expect lean_tolerance(joints, Conditions {}) == Tolerance { closed: none, on_stone: none }
}

fn is_in(range: Range?, setting: Int) -> Bool {
  range is some(within) and within.from <= setting <= within.to
}

fn check_ranges(tower: Tower, depth: Depth, conditions: Conditions) {
  if tower == Tower.empty() { return }
  joints = joints_in(tower, depth: depth)
  states = joints.map(joint => joint.state(conditions))
  (leans, winds) = (lean_tolerance(joints, conditions), wind_tolerance(joints, conditions))
  is_sound =
    states.all(state => state == :closed) and findings_for(joints, conditions).crushing_count() == 0
  expect is_in(leans.closed, conditions.lean) == is_sound
  expect is_in(winds.closed, conditions.wind) == is_sound
  expect is_in(leans.on_stone, conditions.lean) == not states.has(:outside)
  expect is_in(winds.on_stone, conditions.wind) == not states.has(:outside)
}

test "a setting is in a range just when the joints say so" (
  sketch: Sketch,
  depth: Depth,
  conditions: Conditions,
) {
  check_ranges(sketch.tower(), depth, conditions)
}

test "the ranges are right for a tower of any size" (
  plan: Plan,
  depth: Depth,
  conditions: Conditions,
) {
  check_ranges(plan.tower(), depth, conditions)
}

test "the ranges are right for the towers that fill the grid" {
  conditions = Conditions { lean: each(-120, 0, 5), wind: each(0, 30, 200) }
  depth = each(1, 12)
  for tower in extreme_towers() { check_ranges(tower, depth, conditions) }
}

fn sound_settings(joints: [Joint], limit: Int, at: fn(Int) -> Conditions) -> List<Int> {
  List
    .filled_by(2 * limit + 1, index => index - limit)
    .filter(setting => findings_for(joints, at(setting)).worst().trouble() == :sound)
}

fn settings_in(range: Range?) -> List<Int> {
  Range { from, to } = range else return []
  List.filled_by(to - from + 1, index => from + index)
}

// Few generated towers come near to crushing while they're closed, and all of these do.
test "every setting is tried on towers whose ranges end at crushing" {
  foot = each("~~~~~~~~~", "#~~~~~~~~", "~~~~o~~~~", "~~~~.~~~~", "oo.....oo", "~~~~~~~~#")
  joints = joints_in(pictured(List<Str>.filled(each(36, 47), "#########") + [foot]))
  (lean, wind) = each((0, 0), (12, -150))
  expect settings_in(lean_tolerance(joints, Conditions { lean, wind }).closed)
    == sound_settings(joints, max_lean, tried => Conditions { lean: tried, wind })
  expect settings_in(wind_tolerance(joints, Conditions { lean, wind }).closed)
    == sound_settings(joints, max_wind, tried => Conditions { lean, wind: tried })
}

test "the weaker of two separate pieces ends the range" {
  (wall, weak) = (
    List<Str>.filled(47, "#########.#########"),
    each("~~~~~~~~~.#########", "#########.~~~~~~~~~"),
  )
  expect wind_tolerance(joints_in(pictured(wall + [weak])), Conditions {}).closed
    == Range { from: -86, to: 86 }
}
