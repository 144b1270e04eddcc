import ./tower { marked, pictured }

fn bridging(lines: [Str]) -> Text { marked(lines, bridging_spots) }

test "rubble and weak mortar bridge a gap, and sound stone doesn't" {
  expect bridging(["#o#~#", "#...#"]) == "-x-x-"
  expect bridging(["ooo~~", "~...o"]) == "-xxx-"
}

test "a course that rests on one side only bridges nothing" {
  expect bridging(["~~~~~~~~~~", "....##"]) == "----------"
  expect bridging(["~~~~~~~", ".#..#"]) == "--xx---"
}

test "a support across a break in the course doesn't count" {
  expect bridging(["#~.~#", "#...#"]) == "-----"
  expect bridging(["#~~.", "#..#"]) == "----"
}

test "only the lowest course of a thick lintel has an opening under it" {
  expect bridging_spots(pictured(["ooo", "ooo", "o.o"])) == [Spot { level: 1, column: 1 }]
}

test "a bridge can reach from one edge of the grid to the other" {
  (course, gap) = ("~".repeat(28), ".".repeat(26))
  expect bridging([course, "#{gap}#"]) == "-{"x".repeat(26)}-"
  expect bridging([course, each("#{gap}.", ".{gap}#")]) == "-".repeat(28)
}

expect bridging(["o~o"]) == "---"
expect bridging_spots(Tower.empty()) == []
