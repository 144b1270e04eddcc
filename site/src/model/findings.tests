import ./sketches { Plan, extreme_towers }
import ./survey { joints_in }
import ./tower { Bell, Depth, Material, Tower, pictured }

fn findings_of(lines: [Str], conditions: Conditions = Conditions {}) -> Findings {
  findings_for(joints_in(pictured(lines)), conditions)
}

test "a leaning pier's joints are counted by their state, and the base is the worst" {
  findings = findings_of(List<Str>.filled(20, "##"), Conditions { lean: 110 })
  expect State.all.map(state => findings.count(state)) == [6, 12, 2]
  expect findings.worst().level() == 0
  expect findings.base().strength_used() is none
}

test "the worst joint can be high up" {
  expect findings_of([".####.", ".###..", "######", "######"]).worst().level() == 3
}

test "of two pinnacles, the worse one speaks for the joint" {
  reading = findings_of(["##..####", "##..##.."]).base()
  expect reading.worst_piece().bed.bearing.first == 4
  expect reading.state == :opening
}

test "weak mortar crushes under a load that sound stone carries" {
  // On half a square metre, 16 courses make 565 kPa, and 18 make 636, which is past its 600.
  var lines = List<Str>.filled(26, "###")
  lines[25] = ".~."
  findings = findings_of(lines[9..])
  expect findings.crushing_count() == 0
  heavier = findings_of(lines[7..])
  expect heavier.crushing_count() == 2 and heavier.count(:closed) == 19
  expect heavier.worst().is_crushing()
}

test "a piece that crushes is worse than its neighbour that only opens" {
  reading = findings_of(List<Str>.filled(17, "###") + ["###.####", ".~..##.."]).base()
  expect reading.is_crushing() and reading.state == :opening
  expect reading.worst_piece().bed.bearing.first == 1 and reading.core_used() > 1.0
}

test "of the joints that crush, the worst is the most overloaded" {
  // The neck has 75.4 t on half a square metre, and the base has 100.6 t on one and a half.
  lines = List<Str>.filled(25, "#####") + ["..~.."] + List<Str>.filled(8, "#####")
  findings = findings_of(lines + [".~~~."])
  expect findings.base().is_crushing()
  expect findings.worst().strength_used() == findings.strength_used()
  expect findings.worst().level() == 9
}

test "of the pieces that crush, the worst is the most overloaded" {
  // The left one has 31.0 t on its foot, and the right one has 45.4 t.
  lines = List<Str>.filled(8, "....###") + List<Str>.filled(17, "###.###") + [".~...~."]
  reading = findings_of(lines).base()
  expect reading.stance(:rest).pieces.all(piece => piece.is_crushing())
  expect reading.worst_piece().bed.bearing.first == 5
}

fn check_worst(tower: Tower, depth: Depth, conditions: Conditions) {
  if tower == Tower.empty() { return }
  findings = findings_for(joints_in(tower, depth: depth), conditions)
  worst = findings.worst()
  match worst.trouble() {
    :sound | :opening =>
      expect findings.readings.all(reading => reading.core_used() <= worst.core_used())
    :crushing => expect worst.strength_used() == findings.strength_used()
    :tipping => expect findings.strength_used() is none
  }

  // A pressure that wasn't a number would never be taken for crushing.
  for piece in findings.readings.flat_map(
    reading => reading.stances.flat_map(stance => stance.pieces)
  ) {
    expect piece.contacts.is_empty() == (piece.state == :outside)
    expect piece.contacts.all(
      contact => contact.at_left.is_finite() and contact.at_right.is_finite()
    )
    if piece.state != :outside {
      force = piece.contacts.sum(
        contact => contact.closed.width() * (contact.at_left + contact.at_right) / 2.0
      )
      expect (force * F64(depth) / (F64(piece.bed.load.weight) * 9.81) - 1.0).abs() < 1e-6
    }
  }
}

test "the worst joint has the highest figure, and each pressure carries its load" (
  plan: Plan,
  depth: Depth,
  conditions: Conditions,
) {
  check_worst(plan.tower(), depth, conditions)
}

test "the towers that fill the grid can be read in any weather" {
  conditions = Conditions { lean: each(-120, 0, 5), wind: each(0, 30, 200) }
  depth = each(1, 12)
  for tower in extreme_towers() { check_worst(tower, depth, conditions) }
}

test "between mirror images the tie goes to the right, and without ringing to rest" (
  half: [Material; 3],
  bell: Bell,
  depth: Depth,
  indent: u8,
) {
  left = half.map(material => "{material.letter}")
  margin = ".".repeat(indent % 20)
  foot = margin + left.join("") + "~" + left.reversed().join("")
  var tower = pictured(List<Str>.filled(19, margin + "#######") + [foot[..]])
  tower.courses[19][indent % 20 + 3].bell = bell
  for reading in findings_for(joints_in(tower, depth: depth), Conditions {}).readings {
    bearing = reading.joint.whole.bearing
    if bearing.centre - bearing.core_left != bearing.core_right - bearing.centre { continue }
    expect reading.worst_piece().position == if bell.way == :fixed { :rest } else { :right }
  }
}

test "a bell pushes only its own piece, so a worse piece beside it is shown at rest" {
  var tower = pictured(["##..####", "##..##.."])
  tower.courses[1][0].bell = Bell { weight: 100, way: :swung }
  base = findings_for(joints_in(tower), Conditions {}).base()
  expect base.joint.pieces.map(bed => bed.is_pushed_by_bells()) == [true, false]
  expect (base.worst_piece().bed.bearing.first, base.worst_piece().position) == (4, :rest)
}
