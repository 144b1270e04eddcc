// Builds a tower for a test from a picture, with the top course first.
pub fn pictured(lines: [Str]) -> Tower {
  Tower.from_picture(lines) else panic("the picture doesn't read")
}

// The top course of a picture, with an x for each cell that's found. None may be found lower down.
pub fn marked(lines: [Str], find: fn(Tower) -> List<Spot>) -> Text {
  spots = find(pictured(lines))
  expect spots.all(spot => spot.level == lines.size - 1)
  List
    .filled_by(lines[0].size, column => {
      if spots.any(spot => spot.column == column) { "x" } else { "-" }
    })
    .join("")
}

test "a picture is set on the ground, at the left" {
  tower = pictured([".o", "#~"])
  expect tower.at(Spot { level: 0, column: 0 }).material == :stone
  expect tower.at(Spot { level: 0, column: 1 }).material == :mortar
  expect tower.at(Spot { level: 1, column: 1 }).material == :rubble
  expect tower.spots_where(cell => cell.is_masonry()).size == 3
}

test "a picture that doesn't fit the grid, or has an unknown letter, is refused" {
  expect Tower.from_picture(["#".repeat(28)]) is not none
  expect Tower.from_picture(["#".repeat(29)]) is none
  expect Tower.from_picture(List<Str>.filled(48, "#")) is not none
  expect Tower.from_picture(List<Str>.filled(49, "#")) is none
  expect Tower.from_picture([each("#x", "#\n#")]) is none
  expect Tower.from_picture(["é"]) is none
}

expect Cell { material: :rubble, bell: Bell { weight: 1500 } }.weight(2) == 2400
expect Cell {}.weight(2) == 0

test "a saved tower reads back as it was" (cells: List<(Spot, Cell)>) {
  var tower = Tower.empty()
  for (spot, cell) in cells { tower.courses[spot.level][spot.column] = cell }
  expect Tower.from_stand_in(tower.stand_in()) == tower
}

// A file may be edited by hand, so its rows can be any length, and its bells can be anywhere.
type Rows = List<Row> where it.size <= 4
type Row = List<Material> where it.size <= 3

test "a saved tower is read with each cell and bell where it says, or not at all" (
  rows: Rows,
  hung: List<(Bool, Bool, Bell)>,
) {
  picture = rows.map(row => row.map(material => "{material.letter}").join(""))
  bells = hung.map(((up, across, bell)) => SavedBell {
    level: Int(up),
    column: Int(across),
    weight: bell.weight,
    way: bell.way,
  })

  read_back = Tower.from_stand_in(SavedTower { picture, bells })
  expect (read_back is none) == (Set.of(hung.map(it => (it.0, it.1))).size < hung.size)

  tower = read_back else return
  for level, row in rows.reversed() {
    for column, material in row { expect tower.courses[level][column].material == material }
  }

  expect tower.masonry_weight(1) == rows.sum(row => row.sum(material => Int(material.weight)))
  expect tower.bell_weight() == hung.sum(it => it.2.weight)
  expect hung.all(((up, across, bell)) => tower.courses[Int(up)][Int(across)].bell == bell)
}

test "a bell that was saved by its size has that size's weight, and one with neither is refused" {
  (size, weight) =
    each((some(BellSize.treble), some(500)), (some(BellSize.bourdon), some(4000)), (none, none))
  saved = SavedTower { picture: ["#"], bells: [SavedBell { level: 0, column: 0, bell: size }] }
  expect Tower.from_stand_in(saved)?.bell_weight() == weight
}

expect BellSize.all.map(size => size.bell().diameter()) == [900, 1300, 1800]
