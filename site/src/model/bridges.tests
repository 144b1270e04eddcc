import ./tower { pictured }

// The top course of a picture, with an x for each cell that bridges a gap.
fn marked(lines: [Str]) -> Text {
  spots = bridging_spots(pictured(lines))
  expect spots.all(spot => spot.level == lines.size - 1)
  List
    .filled_by(lines[0].size, column => {
      if spots.any(spot => spot.column == column) { "x" } else { "-" }
    })
    .join("")
}

test "rubble and weak mortar bridge a gap, and sound stone doesn't" {
  expect marked(["#o#~#", "#...#"]) == "-x-x-"
  expect marked(["ooo~~", "~...o"]) == "-xxx-"
}

test "a course that rests on one side only bridges nothing" {
  expect marked(["~~~~~~~~~~", "....##"]) == "----------"
  expect marked(["~~~~~~~", ".#..#"]) == "--xx---"
}

test "a support across a break in the course doesn't count" {
  expect marked(["#~.~#", "#...#"]) == "-----"
  expect marked(["#~~.", "#..#"]) == "----"
}

test "only the lowest course of a thick lintel has an opening under it" {
  expect bridging_spots(pictured(["ooo", "ooo", "o.o"])) == [Spot { level: 1, column: 1 }]
}

test "a bridge can reach from one edge of the grid to the other" {
  (course, gap) = ("~".repeat(28), ".".repeat(26))
  expect marked([course, "#{gap}#"]) == "-{"x".repeat(26)}-"
  expect marked([course, each("#{gap}.", ".{gap}#")]) == "-".repeat(28)
}

expect marked(["o~o"]) == "---"
expect bridging_spots(Tower.empty()) == []
