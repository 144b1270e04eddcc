import ./tower { pictured }

// The bearing of one course, given as a picture, on the ground.
pub fn bearing_of(line: Str) -> Bearing {
  Bearing.on(contacts_between(pictured([line]).courses[0], ground)) else panic("nothing bears")
}

fn core_of(line: Str) -> (Int, Int) {
  bearing = bearing_of(line)
  (bearing.core_left, bearing.core_right)
}

test "a solid wall's core is its middle third, whatever it's made of" {
  expect core_of(each("######", "oooooo", "~~~~~~")) == (1000, 2000)
  expect core_of("..###") == (1500, 2000)
}

test "the core is rounded inwards" { expect core_of("#") == (167, 333) }

test "two piers have a wider core than a solid wall, and one bearing width" {
  // I / (A y) is (1250² + 500² / 12) / 1500, which is 1055.6 on each side of the centre.
  expect core_of("#....#") == (445, 2555)
  bearing = bearing_of(".#....#")
  expect (bearing.left(), bearing.right(), bearing.solid_width()) == (500, 3500, 1000)
}

test "weak mortar on one side moves the centre and the core towards the other" {
  // The centre is (10 × 250 + 750) / 11, and I / A is 41,494, which is divided by each edge's
  // distance from the centre.
  expect bearing_of("#~").centre == 295
  expect core_of("#~") == (237, 435)
}

test "the weaker side of a joint governs it" {
  tower = pictured(["#o~#.", "o~#.#"])
  contacts = contacts_between(tower.courses[1], tower.courses[0])
  expect contacts[..5] == [:rubble, :mortar, :mortar, :opening, :opening]
}

test "the core is inside the bearing width, around the centre" (materials: [Material; 28]) {
  bearing = Bearing.on(List.filled_by(column_count, column => materials[column])) else return
  expect bearing.left() < bearing.core_left < bearing.centre < bearing.core_right < bearing.right()
}
