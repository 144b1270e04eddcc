// Builds a tower for a test from a picture, with the top course first.
pub fn pictured(lines: [Str]) -> Tower {
  Tower.from_picture(lines.join("\n")) else panic("the picture doesn't read")
}

test "a picture is set on the ground, at the left" {
  tower = pictured([".o", "#~"])
  expect tower.at(Spot { level: 0, column: 0 }).material == :stone
  expect tower.at(Spot { level: 0, column: 1 }).material == :mortar
  expect tower.at(Spot { level: 1, column: 1 }).material == :rubble
  expect tower.spots_where(cell => cell.is_masonry()).size == 3
}

test "a picture that doesn't fit the grid, or has an unknown letter, is refused" {
  expect Tower.from_picture("#".repeat(28)) is not none
  expect Tower.from_picture("#".repeat(29)) is none
  expect Tower.from_picture("#\n".repeat(48)) is not none
  expect Tower.from_picture("#\n".repeat(49)) is none
  expect Tower.from_picture("#x") is none
  expect Tower.from_picture("é") is none
}

expect Cell { material: :rubble, bell: :tenor }.weight() == 1950
expect Cell {}.weight() == 0

test "a saved tower reads back as it was" (cells: List<(Spot, Cell)>) {
  var tower = Tower.empty()
  for (spot, cell) in cells { tower.courses[spot.level][spot.column] = cell }
  expect Tower.from_stand_in(tower.stand_in()) == tower
}
