import ./tower { pictured }

fn belfry() -> Tower {
  pictured(["#######", "#.....#", "#.....#", "#.....#", "#.....#"])
}

fn hook_in(tower: Tower, level: Int, column: Int) -> (Int, Int)? {
  hook_for(tower, Place { level, column }).map(hook => (Int(hook.level), Int(hook.column)))
}

test "a bell hangs from the stone over the opening that was pressed" {
  expect hook_in(belfry(), each(0, 3, 4), 2) == (4, 2)
}

test "there's nowhere to hang one inside a wall, under the sky or off the grid" {
  expect hook_in(belfry(), each(0, 2), 0) is none
  expect hook_in(belfry(), 5, 2) is none
  expect hook_in(belfry(), -1, 2) is none
}

test "a press anywhere on a bell finds that bell" {
  tower = toggled(belfry(), Spot { level: 4, column: 3 }, :tenor)
  expect hook_in(tower, each(1, 3), each(2, 3, 4)) == (4, 3)
  expect hook_in(tower, 0, 2) == (4, 2)
  expect hook_in(tower, 3, 1) == (4, 1)
}

test "the same kind takes a bell down, and another kind swaps it" {
  hook = Spot { level: 4, column: 3 }
  tower = toggled(belfry(), hook, :tenor)
  expect toggled(tower, hook, :tenor) == belfry()
  expect toggled(tower, hook, :treble).bell_weight() == 500
}

test "a tool takes down a bell of its own weight however it rings, and changes just the weight of any other" {
  hook = Spot { level: 4, column: 3 }
  (weight, left) = each((1500, none), (1499, some(Bell { weight: 1500, way: :swung })))
  tower = with_bell(belfry(), hook, Bell { weight, way: :swung })
  expect toggled(tower, hook, :tenor).at(hook).bell == left
}
