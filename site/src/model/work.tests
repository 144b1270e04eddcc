import ./tower { Bell, pictured }

test "each changed cell is counted once, and a swapped bell comes down and goes up" {
  var found = pictured(["#~~o#..."]), repair = pictured(["###o.ooo"])
  found.courses[0][0].bell = Bell { weight: 1500 }
  repair.courses[0][0].bell = Bell { weight: 500 }
  repair.courses[0][1].bell = Bell { weight: 500 }
  expect work_for(found, repair)
    == Work { added: 3, replaced: 2, removed: 1, bells_hung: 2, bells_taken_down: 1 }
  expect work_for(found, found) == Work {}
}

test "a changed way alone is a bell rehung, and with a changed weight it's another bell" {
  var found = pictured(["##"]), repair = pictured(["##"])
  for column in 0..2 {
    found.courses[0][column].bell = Bell { weight: 1000, way: :full_circle }
    repair.courses[0][column].bell = Bell { weight: 1000 + column, way: :swung }
  }

  expect work_for(found, repair) == Work { bells_hung: 1, bells_taken_down: 1, bells_rehung: 1 }
}
