// Compares towers whose bells ring with the same towers at rest.
import ./bed { Position }
import ./conditions { Conditions }
import ./findings { findings_for }
import ./hanging { with_every_way }
import ./pressure { pressure_on }
import ./sketches { Plan, Sketch, extreme_towers }
import ./survey { joints_in }
import ./tolerance { Range, lean_tolerance, wind_tolerance }
import ./tower { Bell, Depth, Tower, pictured }

fn is_no_wider(range: Range?, other: Range?) -> Bool {
  Range { from, to } = range else return true
  other is some(outer) and outer.from <= from and to <= outer.to
}

fn check_never_better(tower: Tower, depth: Depth, conditions: Conditions) {
  if tower == Tower.empty() { return }
  (ringing, fixed) =
    (joints_in(tower, depth: depth), joints_in(with_every_way(tower, :fixed), depth: depth))
  expect ringing[0].whole.load.weight == tower.masonry_weight(depth) + tower.bell_weight()

  (readings, still) =
    (findings_for(ringing, conditions).readings, findings_for(fixed, conditions).readings)
  expect readings.size == still.size
  for level, reading in readings {
    expect Int(reading.trouble()) >= Int(still[level].trouble())
    expect reading.core_used() >= still[level].core_used()
    expect reading.stance(:rest).force_at == still[level].stance(:rest).force_at
  }

  expect is_no_wider(
    lean_tolerance(ringing, conditions).closed,
    lean_tolerance(fixed, conditions).closed,
  )
  expect is_no_wider(
    wind_tolerance(ringing, conditions).closed,
    wind_tolerance(fixed, conditions).closed,
  )
}

test "ringing never makes a sketch look better" (
  sketch: Sketch,
  depth: Depth,
  conditions: Conditions,
) {
  check_never_better(sketch.tower(), depth, conditions)
}

test "ringing never makes a tower of any size look better" (
  plan: Plan,
  depth: Depth,
  conditions: Conditions,
) {
  check_never_better(plan.tower(), depth, conditions)
}

// Few generated towers have a green range, and most of these do.
test "ringing never widens a pier's ranges" (
  bell: Bell,
  depth: Depth,
  conditions: Conditions,
  column: u8,
) {
  var tower = pictured(List<Str>.filled(19, "#####") + ["~~~~o"])
  tower.courses[19][column % 5].bell = bell
  check_never_better(tower, depth, conditions)
}

test "ringing never makes the towers that fill the grid look better" {
  conditions = Conditions { lean: each(0, -120), wind: 30 }
  for tower in extreme_towers() { check_never_better(tower, 12, conditions) }
}

test "a joint has the worst state and the highest figures of its three positions" (
  plan: Plan,
  depth: Depth,
  conditions: Conditions,
) {
  tower = plan.tower()
  if tower == Tower.empty() { return }
  for reading in findings_for(joints_in(tower, depth: depth), conditions).readings {
    joint = reading.joint
    expect Position.all.map(position => Int(joint.state_in(conditions, position))).max()
      == Int(reading.state)

    contacts = Position.all.flat_map(
      position => joint.pieces.flat_map(bed => pressure_on(bed, conditions, position))
    )
    hardest = reading.hardest_pressed()
    expect hardest.size == Set.of(contacts.map(contact => contact.column)).size
    for shown in hardest {
      expect contacts
          .filter(contact => contact.column == shown.column)
          .map(contact => contact.peak())
          .max()
        == shown.peak()
    }

    expect reading.is_crushing() == contacts.any(contact => contact.strength_used() > 1.0)
    for position in Position.all {
      expect joint.pieces.all(bed => bed.core_used(conditions, position) <= reading.core_used())
    }
  }
}
