import ./sketches { heaviest_tower }
import ./tower { Bell, pictured }

test "each joint carries the cells and bells above it" {
  var tower = pictured(["o~", "#."])
  tower.courses[1][1].bell = Bell { weight: 500 }
  loads = loads_above(tower, 1)

  // The top course has 450 kg at 250 mm from the left, and 400 + 500 kg at 750 mm.
  expect loads[1] == Load { weight: 1350, across: 787_500, up: 1350 * 750 }
  expect loads[0] == Load { weight: 1950, across: 937_500, up: 1350 * 750 + 600 * 250 }
  expect loads[2] == Load {}

  // The depth multiplies the masonry, and not the bell.
  expect loads_above(tower, 3)[1] == Load { weight: 3050, across: 1_612_500, up: 3050 * 750 }
}

test "the heaviest tower that can be painted adds up" {
  tower = heaviest_tower(way: :full_circle)
  (weight, push) = (28 * 48 * (600 * 12 + 10_000), 28 * 48 * 40_000)
  expect loads_above(tower, 12)[0]
    == Load { weight, across: weight * 7000, up: weight * 12_000, push, push_up: push * 12_000 }
}

test "ringing pushes on the joints under the bell, unrounded, and adds no weight" {
  var tower = pictured(["##", "##"])
  tower.courses[1][0].bell = Bell { weight: 501, way: :swung }
  tower.courses[0][1].bell = Bell { weight: 100, way: :full_circle }
  (upper, base) = (loads_above(tower, 3)[1], loads_above(tower, 3)[0])

  // The pushes are 250.5 and 200 kg, whatever the depth.
  expect (upper.push, upper.push_up) == (501, 501 * 750)
  expect (base.push, base.push_up) == (901, 501 * 750 + 400 * 250)
  expect base.weight == 7200 + 601
}
