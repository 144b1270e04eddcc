// These read back what's said beside a headline, both under the verdict and on the cards.
import test_tabs { BrowserTab, css, role }
import ./app
import ./examples/examples { Example }
import ./model/conditions { Conditions }
import ./steps { open_study, open_tower, pier, press_cell, verdict }

with test_tabs

// For a study of one design, whose card has to say just what the verdict does.
fn cautions(tab: BrowserTab) -> List<Text> {
  said = tab.texts(css(".verdict [role=status] .caution"))
  expect tab.texts(css(".design .caution")) == said
  said
}

fn in_still_air(headline: Str) -> List<Text> {
  ["The wind is holding something up. In still air {headline}."]
}

test "the page says when the wind is keeping a post from tipping" {
  // The lean moves the post's force by 300 mm, which is past its edge, and the wind undoes 258.
  tab = open_tower(List<Str>.filled(20, "#...#####"), Conditions { lean: 60, wind: -100 })
  expect verdict(tab) == "Every joint stays closed"
  expect cautions(tab) == in_still_air("it would tip over")
  tab.type("Wind", "0")
  expect verdict(tab) == "It would tip over" and cautions(tab) == []
}

test "the page says when the wind is keeping joints closed, and not when it's opening them" {
  tab = open_tower(pier, Conditions { lean: 50, wind: -100 })
  expect verdict(tab) == "Every joint stays closed"
  expect cautions(tab) == in_still_air("7 joints would start to open")
  tab.type("Wind", "100")
  expect verdict(tab) == "12 joints would start to open" and cautions(tab) == []
}

test "more joints of the same kind in still air aren't worse" {
  // The wind takes 1.7 mm a course off the lean's 12.5, so the core ends at 16 courses and not 14.
  tab = open_tower(pier, Conditions { lean: 50, wind: -50 })
  expect verdict(tab) == "5 joints would start to open" and cautions(tab) == []
}

test "the page says when the wind is keeping masonry from crushing" {
  // The lean alone puts 640 kPa on the weak course's top, and about as much on its bottom.
  lines = List<Str>.filled(47, "#########") + ["~~~~~~~~~"]
  tab = open_tower(lines, Conditions { lean: 10, wind: -100 })
  expect verdict(tab) == "Every joint stays closed"
  expect cautions(tab) == in_still_air("2 joints would crush")
}

test "a verdict that's already bad is told to be worse in still air" {
  tab = open_tower(pier, Conditions { lean: 110, wind: -130 })
  expect verdict(tab) == "10 joints would start to open"
  expect cautions(tab) == in_still_air("it would tip over")
}

test "each card has its own design's caution, and the verdict has that of the one that's shown" {
  tab = open_tower(pier, Conditions { lean: 50, wind: -100 })
  tab.click("New repair")
  tab.click("Fill")
  tab.click("Opening")
  press_cell(tab, 0, 0, lean: 50)
  expect tab.texts(css(".verdict .caution, .design:nth-child(2) .caution")) == []
  expect tab.count(css(".design:nth-child(1) .caution")) == 1
  tab.click(role(:tab, "As found"))
  expect tab.count(css(".verdict .caution")) == 1
}

test "the wind's slider stays where it is as the caution comes" {
  tab = open_tower(pier, Conditions { lean: 50 })
  tab.resize(1400, 900)
  before = tab.bounding_box("Wind").y
  tab.type("Wind", "-100")
  expect cautions(tab).size == 1 and (tab.bounding_box("Wind").y - before).abs() < 1.0
}

// One course of weak mortar, centred on a post that's 2 cells wide and 4 high.
fn tee(length: Int) -> List<Str> {
  (course, post) = ("~~~~~~~~~~~~~~~~~~~~~~~~~~~~", ".............##")
  [course[..length]] + List<Str>.filled(4, post[14 - length / 2..])
}

// What's hatched on the drawing, which has to be so on the card too.
fn hatched(tab: BrowserTab) -> Text? {
  path = tab.attribute(css("#drawing .overhang"), "d")
  expect tab.attribute(css(".design .overhang"), "d") == path
  path
}

fn overhanging(cells: Int) -> List<Text> {
  ["{cells} cells overhang by more than 2 m. The model doesn't check whether they would snap."]
}

test "long overhangs are hatched and counted, and leave the headline alone" {
  (length, said, marks) = each(
    (28, overhanging(18), "M0.0,-40.0H90.0v-10H0.0zM190.0,-40.0H280.0v-10H190.0z"),
    (12, overhanging(2), "M0.0,-40.0H10.0v-10H0.0zM110.0,-40.0H120.0v-10H110.0z"),
    (10, List<Text>(), ""),
  )
  tab = open_tower(tee(length))
  expect verdict(tab) == "Every joint stays closed"
  expect cautions(tab) == said and hatched(tab) == marks
  tab.click("Pressure")
  expect hatched(tab) == marks
}

test "a lintel is counted too" {
  expect cautions(open_tower(["###########", "#.........#"]))
    == ["1 cell overhangs by more than 2 m. The model doesn't check whether it would snap."]
}

test "a repair that props an overhang clears its own caution, and no other" {
  tab = open_tower(["###########", "#.........#"])
  tab.click("New repair")
  tab.click("Rubble")
  press_cell(tab, 0, 5)
  expect tab.texts(css(".verdict .caution, .design:nth-child(2) .caution")) == []
  expect tab.attribute(css("#drawing .overhang"), "d") == ""
  expect tab.count(css(".design:nth-child(1) .caution")) == 1
}

test "both cautions are given together, and neither while anything is loose" {
  lines = List<Str>.filled(19, "#..############") + ["#..#..........#"]
  tab = open_tower(lines, Conditions { lean: 60, wind: -100 })
  expect cautions(tab) == in_still_air("it would tip over") + overhanging(2)

  tab.click("Rubble")
  press_cell(tab, 30, 20, lean: 60)
  expect verdict(tab) == "Not connected to the ground"
  expect cautions(tab) == [] and tab.count(css(".overhang")) == 0
  tab.click("Remove what's loose")
  expect cautions(tab).size == 2 and tab.count(css(".overhang")) == 2
}

// What's marked as bridging a gap on the drawing, which has to be so on the card too.
fn tied(tab: BrowserTab) -> Text? {
  path = tab.attribute(css("#drawing .bridge"), "d")
  expect tab.attribute(css(".design .bridge"), "d") == path
  path
}

fn bridging(cells: Int) -> List<Text> {
  [
    "{cells} cells of rubble or weak mortar bridge a gap. The model takes them to hold firm, and doesn't check that they would.",
  ]
}

test "a weak cell that ties a post to a wall is marked and counted, and a sound one isn't" {
  tab = open_tower(List<Str>.filled(20, "#####.#"), Conditions { lean: 60 })
  expect verdict(tab) == "It would tip over" and cautions(tab) == []
  tab.click(each("Weak mortar", "Rubble"))
  press_cell(tab, 19, 5, lean: 60)
  expect verdict(tab) == "Every joint stays closed" and tied(tab) == "M50.0,-190.0H60.0v-10H50.0z"
  expect cautions(tab) == [
    "1 cell of rubble or weak mortar bridges a gap. The model takes it to hold firm, and doesn't check that it would.",
  ]

  tab.click("Sound stone")
  press_cell(tab, 19, 5, lean: 60)
  expect verdict(tab) == "Every joint stays closed" and cautions(tab) == [] and tied(tab) == ""
}

test "a weak tie that rests on a stub of stone isn't marked" {
  lines: List<Str> = ["#####.##", "######.#"]
  tab = open_tower(lines + List<Str>.filled(18, "#####..#"), Conditions { lean: 60 })
  expect verdict(tab) == "It would tip over"
  tab.click("Weak mortar")
  press_cell(tab, 19, 5, lean: 60)
  expect verdict(tab) == "Every joint stays closed" and cautions(tab) == [] and tied(tab) == ""
}

test "the rubble over a doorway bridges a gap, which isn't said while anything is loose" {
  tab = open_tower(List<Str>.filled(6, "ooooooo") + List<Str>.filled(4, "oo...oo"))
  expect verdict(tab) == "Every joint stays closed" and cautions(tab) == bridging(3)
  tab.click("Pressure")
  expect tied(tab) == "M20.0,-40.0H50.0v-10H20.0z"

  tab.click("Rubble")
  press_cell(tab, 30, 20)
  expect cautions(tab) == [] and tab.count(css(".bridge")) == 0
}

test "a long, weak lintel has both the caution about overhangs and the one about bridges" {
  expect cautions(open_tower(["~~~~~~~~~~~~", "#..........#"])) == overhanging(2) + bridging(10)
}

test "each card counts its own design's bridges" {
  tab = open_study(Example.campanile.study())
  expect tab.texts(css(".design .bridges")) == List.filled(3, bridging(2)[0])
  tab.click(role(:tab, "Bell out"))
  tab.click("Sound stone")
  for level in [20, 34] { press_cell(tab, level, 13, lean: 35) }
  expect tab.count(css(".verdict .bridges, .design:nth-child(2) .bridges")) == 0
  expect tab.texts(css(".design .bridges")) == List.filled(2, bridging(2)[0])
}

test "the page's notes say that no tie's strength is checked" {
  expect open_tower(pier)
    .has_text(css(".notes"), "no tie's strength is checked, even in sound stone")
}
