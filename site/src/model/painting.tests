import ./footing { loose_spots }
import ./tower { pictured }

fn stroke(shape: Shape, path: [(Int, Int)], material: Material = :stone) -> Stroke {
  Stroke { material, shape, path: path.map(((level, column)) => Place { level, column }) }
}

test "a quick stroke leaves no gaps" {
  expect stroke(:pen, [(0, 0), (0, 3), (2, 3)]).applied_to(Tower.empty())
    == pictured(["...#", "...#", "####"])
}

test "a stroke that rises from the ground holds together" (
  start: Column,
  level: Level,
  end: Column,
) {
  tower = stroke(:pen, [(0, start), (level, end)]).applied_to(Tower.empty())
  expect loose_spots(tower) == []
  expect tower.at(Spot { level, column: end }).is_masonry()
}

test "a stroke that comes down to the ground holds together too" (
  level: Level,
  start: Column,
  end: Column,
) {
  tower = stroke(:pen, [(level, start), (0, end)]).applied_to(Tower.empty())
  expect loose_spots(tower) == []
  expect tower.spots_where(cell => cell.is_masonry()).size == level + (end - start).abs() + 1
}

test "paint that falls off the grid is left out" {
  expect stroke(:brush, [(0, 0)]).applied_to(Tower.empty()) == pictured(["##", "##"])
  expect stroke(:pen, [(0, -3), (5, -3)]).applied_to(Tower.empty()) == Tower.empty()
}

test "a block goes by its first and last corners" {
  expect stroke(:block, [(1, 2), (9, 9), (-4, 1)], material: :rubble).applied_to(Tower.empty())
    == pictured([".oo", ".oo"])
}

test "a fill stops at other materials, and at corners" {
  expect stroke(:fill, [(0, 0)]).applied_to(pictured(["~o~", "~~o"])) == pictured(["#o~", "##o"])
  expect stroke(:fill, [(-1, 0)]).applied_to(pictured(["~"])) == pictured(["~"])
}
