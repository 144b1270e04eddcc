import ./tower { Bell, pictured }

test "each joint carries the cells and bells above it" {
  var tower = pictured(["o~", "#."])
  tower.courses[1][1].bell = Bell { weight: 500 }
  loads = loads_above(tower, 1)

  // The top course has 450 kg at 250 mm from the left, and 400 + 500 kg at 750 mm.
  expect loads[1] == Load { weight: 1350, across: 787_500, up: 1350 * 750 }
  expect loads[0] == Load { weight: 1950, across: 937_500, up: 1350 * 750 + 600 * 250 }
  expect loads[2] == Load {}

  // The depth multiplies the masonry, and not the bell.
  expect loads_above(tower, 3)[1] == Load { weight: 3050, across: 1_612_500, up: 3050 * 750 }
}

test "the heaviest tower that can be painted adds up" {
  course = List.filled(column_count, Cell { material: :stone, bell: Bell { weight: 10_000 } })
  tower = Tower { courses: List.filled(level_count, course) }
  weight = 28 * 48 * (600 * 12 + 10_000)
  expect loads_above(tower, 12)[0] == Load { weight, across: weight * 7000, up: weight * 12_000 }
}
