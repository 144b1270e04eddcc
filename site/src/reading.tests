// These read the page's figures and drawings back, and compare them with sums done by hand.
import test_tabs { BrowserTab, css }
import ./app
import ./model/conditions { Conditions }
import ./model/sketches { Sketch }
import ./model/study { Study }
import ./model/survey { survey }
import ./model/tower { Tower, pictured }
import ./steps { open_study, open_tower, pier, press_cell, verdict }

with test_tabs

fn figures(tab: BrowserTab) -> List<Text> { tab.texts(css(".inspector .value")) }
fn inspected(tab: BrowserTab) -> List<Text> { tab.texts(css(".inspector h2, .inspector .tag")) }

fn attribute(tab: BrowserTab, selector: Str, name: Str) -> Text {
  tab.attribute(css(selector), name) else "missing"
}

// At the base, the lean moves the force by 5 m × 0.05 = 250 mm, and 400 kg of wind by another 83.
// That's 167 mm from the edge, so 500 mm stays closed, under a peak of 2 × 235.44 kN / 0.5 m².
const gusty = Conditions { lean: 50, wind: 80 }

test "the inspector gives the worst joint's figures" {
  tab = open_tower(pier, gusty)
  expect inspected(tab) == ["Joint at the base", "Starts to open"]
  expect figures(tab) == [
    "24.00 t", "1.00 m", "0.33 m right", "0.00 m", "0.25 m right", "0.08 m right", "0.00 m",
    "0.50 m", "16%",
  ]
  expect tab.texts(css(".inspector dd small"))
    == ["wind 0.40 t", "1.00 m of it solid", "core ends at 0.17 m", "sound stone, 942 kPa"]
}

test "the diagram shows the force, the core and the wedge of pressure to scale" {
  tab = open_tower(pier, gusty)
  expect attribute(tab, ".diagram .arrow", "d").starts_with("M287,")
  expect (attribute(tab, ".diagram .core", "x"), attribute(tab, ".diagram .core", "width"))
    == ("127", "106")
  expect attribute(tab, ".pressure:last-of-type", "points")
    == "180.0,50.0 180.0,50.0 340.0,84.0 340.0,50.0"
}

test "the drawing's line, core and open joints are where the sums put them" {
  tab = open_tower(pier, gusty)
  line = attribute(tab, "#drawing .thrust", "points").split(' ').list()
  expect (line.size, line[0], line[10], line[19]) == (20, "16.7,0.0", "13.3,-100.0", "10.3,-190.0")
  expect attribute(tab, "#drawing .core-limits", "d").starts_with("M6.7,0.0v-10M13.3,0.0v-10")

  // The force moves by 16.7 mm for each course above, so it's past 166 mm under ten or more.
  expect verdict(tab) == "11 joints would start to open"
  expect attribute(tab, "#drawing .flag:first-of-type", "d").starts_with("M0.0,0.0H10.0")
}

test "the sliders show what the tower can take" {
  tab = open_tower(pier, Conditions { lean: 20, wind: 80 })
  expect tab.texts(css(".limits")) == [
    "Stays closed: 2.81° left to 0.92° right",
    "Stays closed: up to 70 km/h from the left, 142 from the right",
  ]
  expect attribute(tab, ".slider:first-child .closed", "x") == "-49.5"
  expect attribute(tab, ".slider:first-child .closed", "width") == "66"
  expect attribute(tab, ".slider:first-child .opening", "width") == "200"
  expect attribute(tab, ".slider:last-of-type .closed", "x") == "-142.5"
  expect attribute(tab, ".slider:last-of-type .closed", "width") == "213"
}

test "the wind is named by its speed, from either side" {
  tab = open_tower(["#"])
  for (speed, name) in [
    (1, "A breeze"), (49, "A breeze"), (50, "A gale"), (88, "A gale"), (89, "A storm"),
    (117, "A storm"), (118, "A hurricane"), (0, "Still air"),
  ] {
    for wind in [speed, -speed] {
      tab.type("Wind", "{wind}")
      expect tab.texts(css(".slider:last-of-type small")) == [name]
    }
  }
}

test "a force outside the stone is flagged in the verdict, the drawing and the inspector" {
  tab = open_tower(pier, Conditions { lean: -110 })
  expect verdict(tab) == "It would tip over"
  expect tab.has_text(css(".verdict p"), "outside the stone at 2 joints. The worst is at the base.")
  expect tab.count(css("#drawing .flag.outside")) == 2
  expect inspected(tab) == ["Joint at the base", "Force outside the stone"]
  expect figures(tab)
    == ["24.00 t", "1.00 m", "0.55 m left", "0.00 m", "0.55 m left", "0.00 m", "0.00 m"]
}

test "masonry that would crush is flagged, though its joints are closed" {
  tab = open_tower(List<Str>.filled(18, "###") + [".~."])
  expect verdict(tab) == "2 joints would crush"
  expect tab.count(css("#drawing .crush")) == 2
  expect inspected(tab)[1..] == ["Closed", "Crushes"]
}

test "of two pieces on a joint, the inspector shows the worse" {
  tab = open_tower(["##..####", "##..##.."])
  tab.click("Joint below")
  expect tab.has_text(
    css(".inspector .note"),
    "2 separate pieces stand on this joint, and weigh 6.00 t",
  )
  expect figures(tab)[..4] == ["3.60 t", "1.00 m", "0.33 m right", "0.33 m right"]
  expect tab.count(css("#drawing .own")) == 4
}

test "a joint is picked on the drawing or by the buttons, and the worst is a press away" {
  tab = open_tower(pier, gusty)
  expect tab.is_disabled("Joint below") and tab.is_disabled("Go to worst")
  press_cell(tab, 14, 1, lean: 50)
  tab.click("Joint above")
  expect inspected(tab) == ["Joint 7.5 m up", "Closed"] and figures(tab)[0] == "6.00 t"
  press_cell(tab, 40, 1, lean: 50)
  expect inspected(tab)[0] == "Joint 9.5 m up" and tab.is_disabled("Joint above")
  tab.click("Go to worst")
  expect inspected(tab)[0] == "Joint at the base"
}

test "an empty site says what to do" {
  tab = open_tower([])
  expect verdict(tab) == "There's no tower yet" and tab.count(css(".inspector")) == 0
}

test "the gauge has a bar for each joint, and shows the tower as found behind a repair" {
  // At the base the force is 333 mm out, which is twice the core's 166.
  tab = open_tower(pier, gusty)
  expect tab.count(css("#gauge .opening")) == 11 and tab.count(css("#gauge .closed")) == 9
  expect attribute(tab, "#gauge .bar:first-of-type", "width") == "72.3"
  expect tab.count(css("#gauge .before")) == 0

  tab.click("New repair")
  tab.click("Sound stone")
  press_cell(tab, 0, 2, lean: 50)
  expect attribute(tab, "#gauge .bar:first-of-type", "width") != "72.3"
  expect attribute(tab, "#gauge .before", "points").starts_with("72.3,1.0 72.3,-9.0")

  tab.point_at(css("#gauge"), 10.0, -45.0)
  tab.pointer_down()
  tab.pointer_up()
  expect inspected(tab)[0] == "Joint 2.0 m up"
}

test "the pressure colours each cell by its band" {
  // Each course of stone adds 11.8 kPa, so four are within 50 and five aren't.
  tab = open_tower(List<Str>.filled(5, "#"))
  expect tab.count(css(".heat-low")) == 0
  tab.click("Pressure")
  expect attribute(tab, ".heat-low", "d") == "M0.0,0.0H10.0v-10H0.0z"
  expect attribute(tab, ".heat-slight", "d").starts_with("M0.0,-10.0H10.0")
}

fn table_row(tab: BrowserTab, index: Int) -> List<Text> {
  tab.texts(css(".joints tbody td"))[index * 7..index * 7 + 7]
}

test "the table lists each joint, sorts by its figures and leads to the inspector" {
  tab = open_tower(pier, gusty)
  tab.click("Show the table")
  expect table_row(tab, 0)
    == ["0.0 m", "24.00 t", "1.00 m", "0.33 m right", "201%", "16%", "Starts to open"]
  expect table_row(tab, 14) == ["7.0 m", "7.20 t", "1.00 m", "0.10 m right", "60%", "2%", "Closed"]
  tab.click("Load above")
  expect table_row(tab, 0)[..2] == ["9.5 m", "1.20 t"]
  tab.click("7.0 m")
  expect inspected(tab)[0] == "Joint 7.0 m up"
}

test "a piece that only opens isn't marked as tipping with its neighbour" {
  tab = open_tower(["####..###", "##....#.."])
  expect attribute(tab, "#drawing .flag.outside:last-of-type", "d") == "M60.0,-10.0H70.0"
  expect tab.count(css("#drawing .flag.opening")) == 1
}

test "the masonry and the forces lean together, and the arrows come from the windward side" {
  tab = open_tower(pier, gusty)
  expect tab.count(css(`#drawing .leaning[transform="matrix(1 0 -0.05 1 0 0)"]`)) == 2
  expect tab.bounding_box(css(".breeze")).x < tab.bounding_box(css(".grid")).x
  tab.type("Wind", "-80")
  expect tab.bounding_box(css(".breeze")).x > tab.bounding_box(css(".person")).x + 200.0
}

test "the drawing points at the inspected joint" {
  tab = open_tower(pier, gusty)
  tab.click("Joint above")
  expect attribute(tab, "#drawing .inspected", "transform") == "translate(0 -10)"
}

test "each piece's dot is where its own force falls" {
  tab = open_tower(["#..##"])
  expect attribute(tab, "#drawing .crossing", "cx") == "28.3"
  expect tab.count(css(`#drawing .own[cx="5.0"]`)) == 1
    and tab.count(css(`#drawing .own[cx="40.0"]`)) == 1
}

test "the inspector gives the core's end on the side that the force is on" {
  // The centre is at 295 mm, the core runs from 237 to 435, and the force falls at 450.
  tab = open_tower(["#~"])
  expect tab.texts(css(".inspector dd small"))[2] == "core ends at 0.14 m"
  expect tab.texts(css(".inspector .tag")) == ["Starts to open"]
}

test "a combined force outside the stone is marked, though each piece is closed by itself" {
  // The lean moves every force 1,440 mm left. The wind brings each post's own back by 1,360, but
  // the combined force by only half that, which leaves it 10 mm outside the 1.5 m that they span.
  tab = open_tower(List<Str>.filled(48, "#.#"), Conditions { lean: -120, wind: 147 })
  expect verdict(tab) == "It would tip over"
  expect tab.count(css("#drawing .flag")) == 1
  expect attribute(tab, "#drawing .flag.outside", "d") == "M0.0,0.0H30.0"
  expect inspected(tab) == ["Joint at the base", "Force outside the stone"]
  expect figures(tab)
    == ["57.60 t", "1.50 m", "0.76 m left", "0.00 m", "1.44 m left", "0.68 m right", "0.00 m"]
  expect tab.has_text(css(".inspector .note"), "These figures are for them together.")
}

// The drawing has a red mark on just the joints that are flagged.
fn check_red_marks(tower: Tower, conditions: Conditions) {
  joints = survey(tower, 1).joints() else return
  tab = open_study(Study.of(tower, conditions))
  for level, joint in joints {
    marks = tab.count(css("#drawing .flag.outside[d*=',{-10 * level}.0H']"))
    expect (marks > 0) == (joint.state(conditions) == :outside)
  }
}

test "every flagged joint is marked in red" (sketch: Sketch, conditions: Conditions) {
  check_red_marks(sketch.tower(), conditions)
}

test "every flagged joint is marked where the wind holds separate posts up against their lean" {
  posts = pictured(List<Str>.filled(48, each("#.#", "o.o", "~.~")))
  check_red_marks(posts, Conditions { lean: -120, wind: each(116, 124, 147) })
}

test "sorting the table by state brings the joints that crush to the top" {
  lines =
    ["#####", "###.."] + List<Str>.filled(24, "#####") + ["..~.."] + List<Str>.filled(8, "#####")
  tab = open_tower(lines + [".~~~."])
  tab.click("Show the table")
  tab.click("State")
  tab.click("State")
  expect tab.texts(css(".joints tbody td:last-child"))[..7]
    == List<Text>.filled(4, "ClosedCrushes") + ["Starts to open", "Starts to open", "Closed"]
}

test "the table says which piece each of a shared joint's figures is for" {
  // The left piece is the worst, since it crushes. Its force is central, and the right one's isn't.
  tab = open_tower(List<Str>.filled(17, "###") + ["###.####", ".~..##.."])
  tab.click("Show the table")
  expect table_row(tab, 0)[1..6] == ["36.40 t", "0.50 m", "0.00 m", "201%", "107%"]
  expect tab.has_text(css(".chapter .muted"), "the core and the strength used are the highest")
}
