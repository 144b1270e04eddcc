// These read back what's said beside a headline, both under the verdict and on the cards.
import test_tabs { BrowserTab, css, role }
import ./app
import ./model/conditions { Conditions }
import ./steps { open_tower, pier, press_cell, verdict }

with test_tabs

// For a study of one design, whose card has to say just what the verdict does.
fn cautions(tab: BrowserTab) -> List<Text> {
  said = tab.texts(css(".verdict [role=status] .caution"))
  expect tab.texts(css(".design .caution")) == said
  said
}

fn in_still_air(headline: Str) -> List<Text> {
  ["The wind is holding something up. In still air {headline}."]
}

test "the page says when the wind is keeping a post from tipping" {
  // The lean moves the post's force by 300 mm, which is past its edge, and the wind undoes 258.
  tab = open_tower(List<Str>.filled(20, "#...#####"), Conditions { lean: 60, wind: -100 })
  expect verdict(tab) == "Every joint stays closed"
  expect cautions(tab) == in_still_air("it would tip over")
  tab.type("Wind", "0")
  expect verdict(tab) == "It would tip over" and cautions(tab) == []
}

test "the page says when the wind is keeping joints closed, and not when it's opening them" {
  tab = open_tower(pier, Conditions { lean: 50, wind: -100 })
  expect verdict(tab) == "Every joint stays closed"
  expect cautions(tab) == in_still_air("7 joints would start to open")
  tab.type("Wind", "100")
  expect verdict(tab) == "12 joints would start to open" and cautions(tab) == []
}

test "more joints of the same kind in still air aren't worse" {
  // The wind takes 1.7 mm a course off the lean's 12.5, so the core ends at 16 courses and not 14.
  tab = open_tower(pier, Conditions { lean: 50, wind: -50 })
  expect verdict(tab) == "5 joints would start to open" and cautions(tab) == []
}

test "the page says when the wind is keeping masonry from crushing" {
  // The lean alone puts 640 kPa on the weak course's top, and about as much on its bottom.
  lines = List<Str>.filled(47, "#########") + ["~~~~~~~~~"]
  tab = open_tower(lines, Conditions { lean: 10, wind: -100 })
  expect verdict(tab) == "Every joint stays closed"
  expect cautions(tab) == in_still_air("2 joints would crush")
}

test "a verdict that's already bad is told to be worse in still air" {
  tab = open_tower(pier, Conditions { lean: 110, wind: -130 })
  expect verdict(tab) == "10 joints would start to open"
  expect cautions(tab) == in_still_air("it would tip over")
}

test "each card has its own design's caution, and the verdict has that of the one that's shown" {
  tab = open_tower(pier, Conditions { lean: 50, wind: -100 })
  tab.click("New repair")
  tab.click("Fill")
  tab.click("Opening")
  press_cell(tab, 0, 0, lean: 50)
  expect tab.texts(css(".verdict .caution, .design:nth-child(2) .caution")) == []
  expect tab.count(css(".design:nth-child(1) .caution")) == 1
  tab.click(role(:tab, "As found"))
  expect tab.count(css(".verdict .caution")) == 1
}

test "the wind's slider stays where it is as the caution comes" {
  tab = open_tower(pier, Conditions { lean: 50 })
  tab.resize(1400, 900)
  before = tab.bounding_box("Wind").y
  tab.type("Wind", "-100")
  expect cautions(tab).size == 1 and (tab.bounding_box("Wind").y - before).abs() < 1.0
}
