import ./sketches { Plan }
import ./tower { marked, pictured }

fn overhanging(lines: [Str]) -> Text { marked(lines, overhanging_spots) }

test "masonry overhangs from the fifth cell out, on either side" {
  expect overhanging(["~~~~~~~~~~~~~", ".....#"]) == "x---------xxx"
}

test "a lintel overhangs where it's too far from both ends" {
  expect overhanging(["##########", "#........#"]) == "----------"
  expect overhanging(["###########", "#.........o"]) == "-----x-----"
}

test "a support across a gap doesn't count" {
  expect overhanging(["#######.##", "#.......##"]) == "-----xx---"
  expect overhanging(["##.#######", "##.......#"]) == "---xx-----"
}

test "only the lowest course of a thick overhang has nothing under it" {
  spots = overhanging_spots(pictured(["######", "######", "#"]))
  expect spots == [Spot { level: 1, column: 5 }]
}

expect overhanging(["#".repeat(28)]) == "-".repeat(28)
expect overhanging_spots(Tower.empty()) == []

// Spreads out from the cells that rest on something, by one cell four times over.
fn plainly_overhanging(tower: Tower) -> List<Spot> {
  var spots = List<Spot>()
  for level in 1..tower.courses.size {
    is_solid = tower.courses[level].map(cell => cell.is_masonry())
    var is_held =
      List.filled_by(28, at => is_solid[at] and tower.courses[level - 1][at].is_masonry())
    for _ in 0..4 {
      is_held = List.filled_by(28, at => {
        is_solid[at] and is_held[max(at - 1, 0)..min(at + 2, 28)].has(true)
      })
    }

    for column in 0..28 {
      if is_solid[column] and not is_held[column] { spots.push(Spot { level, column }) }
    }
  }

  spots
}

test "each overhanging cell is listed once, under a lintel of any length" (
  plan: Plan,
  level: u8,
  gap: u8,
) {
  // The plan's courses seldom step out far, so one is filled in, apart from a gap.
  var tower = plan.tower()
  for column in 0..28 {
    tower.courses[level % 48][column].material = if column == gap % 32 { :opening } else { :rubble }
  }

  expect overhanging_spots(tower) == plainly_overhanging(tower)
}
