import ./bearing { bearing_of }

// One tonne on a course that's given as a picture, with its centre of gravity at a place.
pub fn tonne_on(line: Str, across: Int, up: Int = 0) -> Bed {
  load = Load { weight: 1000, across: 1000 * across, up: 1000 * up }
  Bed { level: 0, courses: 4, depth: 1, load, bearing: bearing_of(line) }
}

fn state_at(line: Str, across: Int) -> State { tonne_on(line, across).state(Conditions {}) }

test "a joint opens outside its middle third, and is flagged from its edge on" {
  expect state_at("######", each(1000, 1500, 2000)) == :closed
  expect state_at("######", each(1, 999, 2001, 2999)) == :opening
  expect state_at("######", each(-1, 0, 3000, 3001)) == :outside
}

test "a force over a doorway is shared by the piers on each side" {
  expect state_at("##..##", 1500) == :closed
}

test "a lean carries the force sideways by its height above the joint" {
  bed = Bed { ..tonne_on("######", 1500, up: 12_000), level: 4 }
  expect bed.force_at(Conditions { lean: 50 }, :rest) == 2000.0
  expect bed.force_at(Conditions { lean: -50 }, :rest) == 1000.0
  expect bed.state(Conditions { lean: 50 }) == :closed
  expect bed.state(Conditions { lean: 51 }) == :opening
}

test "the wind acts half way up the courses above" {
  // Four courses take 80 kg each, a metre above the joint.
  bed = tonne_on("######", 1500)
  expect bed.wind_force(Conditions { wind: 160 }) == 320
  expect bed.force_at(Conditions { wind: 160 }, :rest) == 1820.0
  expect bed.force_at(Conditions { wind: -160 }, :rest) == 1180.0
}

test "the offset is told apart by its causes" {
  bed = tonne_on("######", 1400, up: 1000)
  conditions = Conditions { lean: 30, wind: 160 }
  expect bed.offset(conditions, :rest)
    == Offset { shape: -100.0, lean: 30.0, wind: 320.0, ringing: 0.0 }
  expect bed.core_used(conditions, :rest) == 0.5
}

test "the core that's used is measured on the side that the force is on" {
  // This core runs from 237 to 435, with its centre at 295.
  expect tonne_on("#~", each(266, 365)).core_used(Conditions {}, :rest) == 0.5
}

test "the wind's push is rounded for one metre, and then multiplied by the depth" {
  // At 100 km/h that's 31 kg on a course, from 31.25.
  expect Bed { ..tonne_on("######", 1500), depth: 12 }.wind_force(Conditions { wind: 100 })
    == 31 * 12 * 4
}

test "a bell's push moves the force each way, and the bed takes its worst state" {
  // A push of 100 kg, 2 m above the joint, moves a tonne by 200 mm.
  still = Bed { ..tonne_on("######", 1100), level: 4 }
  bed = Bed { ..still, load: Load { ..still.load, push: 200, push_up: 200 * 4000 } }
  expect Position.all.map(position => bed.force_at(Conditions {}, position))
    == [1100.0, 1300.0, 900.0]
  expect Position.all.map(position => bed.state_in(Conditions {}, position))
    == [:closed, :closed, :opening]
  expect bed.state(Conditions {}) == :opening and bed.offset(Conditions {}, :left).ringing == -200.0
}
