import ./tower { Bell, pictured }

fn loose_in(lines: [Str]) -> List<(Int, Int)> {
  loose_spots(pictured(lines)).map(spot => (Int(spot.level), Int(spot.column)))
}

test "a lintel and an overhang are held from the side" {
  expect loose_in(["#####", ".#.#.", ".#.#."]) == []
  expect loose_in(["~o#o~", "..#.."]) == []
}

test "stone in the air is loose, and so is all that stands on it" {
  expect loose_in(["..#", "#.#", "#.."]) == [(1, 2), (2, 2)]
  expect loose_in(["##", "..", "##"]) == [(2, 0), (2, 1)]
}

test "a corner isn't a connection" { expect loose_in([".#", "#."]) == [(1, 1)] }

test "stone can't hang from the course above" { expect loose_in(["###", "#.#", "#.."]) == [(1, 2)] }

test "a bell is loose if what it hangs from is gone or loose" {
  var tower = pictured(["##.#", "#..."])
  tower.courses[1][1].bell = Bell { weight: 1500 }
  tower.courses[1][2].bell = Bell { weight: 1500 }
  expect loose_spots(tower) == [Spot { level: 1, column: 2 }, Spot { level: 1, column: 3 }]
}

expect loose_spots(Tower.empty()) == []
