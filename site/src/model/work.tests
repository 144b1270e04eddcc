import ./tower { Bell, pictured }

test "each changed cell is counted once, and a swapped bell comes down and goes up" {
  var found = pictured(["#~~o#..."]), repair = pictured(["###o.ooo"])
  found.courses[0][0].bell = Bell { weight: 1500 }
  repair.courses[0][0].bell = Bell { weight: 500 }
  repair.courses[0][1].bell = Bell { weight: 500 }
  expect work_for(found, repair)
    == Work { added: 3, replaced: 2, removed: 1, bells_hung: 2, bells_taken_down: 1 }
  expect work_for(found, found) == Work {}
}
