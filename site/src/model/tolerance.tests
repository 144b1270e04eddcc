import ./sketches { Plan, Sketch, extreme_towers }
import ./survey { joints_in }
import ./tower { Tower, pictured }

fn pier() -> List<Joint> { joints_in(pictured(List<Str>.filled(20, "##"))) }

test "a pier 1 m wide and 10 m high opens past 33 mm/m, and tips at 100" {
  expect lean_tolerance(pier(), Conditions {})
    == Tolerance { closed: Range { from: -33, to: 33 }, on_stone: Range { from: -99, to: 99 } }
}

test "a wind shifts the leans that it can take" {
  // 20 kg on each of 20 courses, 5 m up, moves 24 t by 83 mm.
  expect lean_tolerance(pier(), Conditions { wind: 80 }).closed == Range { from: -49, to: 16 }
}

test "a lean shifts the winds that it can take" {
  // The lean uses 100 of the 166 mm, which leaves 15 kg a course one way and 63 kg the other.
  expect wind_tolerance(pier(), Conditions { lean: 20 }).closed == Range { from: -142, to: 70 }
}

test "an overhang that's outside at every setting has no range" {
  joints = joints_in(pictured(["#####", "#...."]))
  expect lean_tolerance(joints, Conditions {}) == Tolerance { closed: none, on_stone: none }
}

fn is_in(range: Range?, setting: Int) -> Bool {
  range is some(within) and within.from <= setting <= within.to
}

fn check_ranges(tower: Tower, conditions: Conditions) {
  if tower == Tower.empty() { return }
  joints = joints_in(tower)
  states = joints.map(joint => joint.state(conditions))
  (leans, winds) = (lean_tolerance(joints, conditions), wind_tolerance(joints, conditions))
  expect is_in(leans.closed, conditions.lean) == states.all(state => state == :closed)
  expect is_in(winds.closed, conditions.wind) == states.all(state => state == :closed)
  expect is_in(leans.on_stone, conditions.lean) == not states.has(:outside)
  expect is_in(winds.on_stone, conditions.wind) == not states.has(:outside)
}

test "a setting is in a range just when the joints say so" (
  sketch: Sketch,
  conditions: Conditions,
) {
  check_ranges(sketch.tower(), conditions)
}

test "the ranges are right for a tower of any size" (plan: Plan, conditions: Conditions) {
  check_ranges(plan.tower(), conditions)
}

test "the ranges are right for the towers that fill the grid" {
  conditions = Conditions { lean: each(-120, 0, 5), wind: each(0, 30, 200) }
  for tower in extreme_towers() { check_ranges(tower, conditions) }
}
