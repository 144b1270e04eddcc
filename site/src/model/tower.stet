// A tower is painted on a grid of square cells, each of which runs through its whole depth.
// Lengths are in millimetres and weights in kilograms, so that every total is exact.

pub const cell_size = 500
pub const column_count = 28
pub const level_count = 48

// Levels count up from the ground, and columns from the left.
pub type Level = Int where 0 <= it < level_count
pub type Column = Int where 0 <= it < column_count

// From front to back, in metres.
pub const max_depth = 12
pub type Depth = Int where 1 <= it <= max_depth

// The weight is that of one cell, for each metre of depth. Stiffness only matters beside another
// material's, and strength is the pressure at which the material crushes, in kilopascals.
pub table Material | label: Str    | letter: Char | weight: u16 | stiffness: u8 | strength: u16 {
  stone            | "Sound stone" | '#'          | 600         | 10            | 6000
  rubble           | "Rubble"      | 'o'          | 450         | 4             | 1500
  mortar           | "Weak mortar" | '~'          | 400         | 1             | 600
  opening          | "Opening"     | '.'          | 0           | 0             | 0
}

pub const min_bell_weight = 50
pub const max_bell_weight = 10_000

pub type BellWeight = Int where min_bell_weight <= it <= max_bell_weight

// A way of ringing pushes sideways with so many halves of the bell's weight.
pub table Way | label: Str    | halves: u8 {
  fixed       | "Fixed"       | 0
  swung       | "Swung"       | 1
  full_circle | "Full circle" | 4
}

pub data Bell { weight: BellWeight, way: Way = :fixed }

// Bells are all one shape, so one of 500 kg is 900 mm across, and one of eight times that is twice
// as wide. This is to the nearest 10 mm.
pub fn Bell.diameter(self) -> Int {
  10 * ((90.0 * (F64(@weight) / 500.0).cbrt()).round().to_int() else panic("a bell has a weight"))
}

// There's a tool for hanging each of these.
pub table BellSize | label: Str | weight: BellWeight {
  treble           | "Treble"   | 500
  tenor            | "Tenor"    | 1500
  bourdon          | "Bourdon"  | 4000
}

pub fn BellSize.bell(self) -> Bell { Bell { weight: @weight } }

// A bell belongs to the cell that it hangs from, which is where its weight enters the masonry.
pub data Cell { material: Material = :opening, bell: Bell? = none }

pub data Spot { level: Level, column: Column }

pub type Course = List<Cell> where it.size == column_count
pub type Courses = List<Course> where it.size == level_count

pub data Tower { courses: Courses }

pub fn Cell.is_masonry(self) -> Bool { @material != :opening }

pub fn Cell.weight(self, depth: Depth) -> Int {
  Int(@material.weight) * depth + (if @bell is some(bell) { bell.weight } else { 0 })
}

// The sideways push of the cell's bell. It's in half kilograms, so that nothing is rounded.
pub fn Cell.push(self) -> Int {
  if @bell is some(bell) { bell.weight * Int(bell.way.halves) } else { 0 }
}

pub fn Tower.empty() -> Tower {
  Tower { courses: List.filled(level_count, List.filled(column_count, Cell {})) }
}

pub fn Tower.at(self, spot: Spot) -> Cell { @courses[spot.level][spot.column] }

pub fn Tower.masonry_weight(self, depth: Depth) -> Int {
  @courses.sum(course => course.sum(cell => Int(cell.material.weight) * depth))
}

pub fn Tower.bell_weight(self) -> Int {
  @courses.sum(course => course.sum(cell => cell.bell?.weight else 0))
}

pub fn Tower.is_ringing(self) -> Bool {
  @courses.any(course => course.any(cell => cell.push() > 0))
}

// Whether a loop over each course, from the ground up, has already passed a spot.
pub spec fn comes_before(spot: Spot, level: Int, column: Int) -> Bool {
  spot.level < level or (spot.level == level and spot.column < column)
}

// The cells that pass a test, from the ground up.
pub fn Tower.spots_where(self, is_wanted: fn(Cell) -> Bool) -> List<Spot> {
  claim every spot: Spot { result.has(spot) == is_wanted(@at(spot)) }

  var spots = List<Spot>()
  for level, course in @courses {
    for column, cell in course {
      invariant every spot: Spot {
        spots.has(spot) == (comes_before(spot, level, column) and is_wanted(@at(spot)))
      }

      if is_wanted(cell) { spots.push(Spot { level, column }) }
    }
  }

  spots
}

// The cells that bells hang from, from the ground up. The page numbers the bells in this order.
pub fn Tower.hooks(self) -> List<Spot> { @spots_where(cell => cell.bell is not none) }

// Reads a picture that has a letter for each cell, with the top course first. It's set on the
// ground, at the left of the grid. Returns none if it doesn't fit, or has an unknown letter.
pub fn Tower.from_picture(lines: [Str]) -> Tower? {
  var tower = Tower.empty()
  if lines.size > level_count { return none }

  for level, line in lines.reversed() {
    if line.size > column_count { return none }
    for column, letter in line.bytes {
      material = try Material.all.first_where(material => material.letter == Char(letter))
      tower.courses[level][column].material = material
    }
  }

  tower
}

// The picture that `from_picture` reads, without the empty courses at the top.
pub fn Tower.picture(self) -> List<Text> {
  top = @courses.find_last_where(course => course.any(cell => cell.is_masonry())) else return []
  @courses[..=top].reversed().map(course => course.map(cell => "{cell.material.letter}").join(""))
}

// A tower is saved as its picture and a list of its bells, which a person can read.
pub data SavedTower { picture: List<Text>, bells: List<SavedBell> }

// Older studies have no `weight`, and give one of the three sizes as `bell`.
pub data SavedBell {
  level: Level,
  column: Column,
  weight: BellWeight? = none,
  way: Way = :fixed,
  bell: BellSize? = none,
}

pub Tower is StandIn {
  fn stand_in(self) -> SavedTower {
    bells = @spots_where(_ => true).filter_map(spot => {
      Bell { weight, way } = try @at(spot).bell
      SavedBell { level: spot.level, column: spot.column, weight, way }
    })

    SavedTower { picture: @picture(), bells }
  }

  fn from_stand_in(take saved: SavedTower) -> Tower? {
    var tower = try Tower.from_picture(saved.picture.map(line => line[..]))
    for SavedBell { level, column, weight, way, bell } in saved.bells {
      edit cell = tower.courses[level][column]
      if cell.bell is not none { return none }
      cell.bell = Bell { weight: weight else try bell?.weight, way }
    }

    tower
  }
}
