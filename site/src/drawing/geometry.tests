import ../model/tower { Column, Level }

fn spots(places: [(Level, Column)]) -> List<Spot> {
  places.map(((level, column)) => Spot { level, column })
}

test "neighbours in a course share a box" {
  expect cover(spots([(0, 1), (0, 2), (0, 4), (1, 5)]))
    == "M10.0,0.0H30.0v-10H10.0zM40.0,0.0H50.0v-10H40.0zM50.0,-10.0H60.0v-10H50.0z"
  expect cover([]) == ""
}

test "an outline leaves out the edge that two cells share" {
  expect outline(spots([(0, 0), (0, 1)])).bytes.count(letter => letter == 'M') == 6
}

expect shift_at(y_of(20), 50) == 10.0
expect lean_transform(50) == "matrix(1 0 -0.05 1 0 0)"
