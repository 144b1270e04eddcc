// These work on the first example, whose tower as found has a load of 209.05 t.
import test_tabs { BrowserTab, css, open_tab, role }
import ./app
import ./model/conditions { Conditions }
import ./steps {
  design_names, open_tower, pier, point_at_cell, press_cell, start_from, verdict, weights,
}

with test_tabs

fn work(tab: BrowserTab) -> Text? { tab.texts(css(".design:nth-child(2) dd")).last() }

test "each tab shows its own design" {
  tab = open_tab("/")
  expect design_names(tab) == ["As found", "New stone", "Buttress", "Spire off"]
  expect tab.count(css("#drawing .changed")) == 0

  // Each of 19 cells of weak mortar gains 200 kg.
  tab.click(role(:tab, "New stone"))
  expect weights(tab)[2] == "212.85 t" and verdict(tab) == "Every joint stays closed"
  expect tab.count(css("#drawing .changed")) == 1
}

test "a repair's paint is its own, and the found tower's shows through" {
  tab = open_tab("/")
  tab.click("New repair")
  expect tab.count("New repair") == 0
  tab.click("Sound stone")
  press_cell(tab, 0, 6, lean: 70)
  expect weights(tab)[2] == "209.65 t"

  tab.click(role(:tab, "As found"))
  expect weights(tab)[2] == "209.05 t"
  press_cell(tab, 0, 20, lean: 70)
  tab.click(role(:tab, "Repair 1"))
  expect weights(tab)[2] == "210.25 t"

  // Undo goes back to where the change was made.
  tab.click("Undo")
  expect tab.texts(css("[role=tab][aria-selected=true]")) == ["As found"]
}

test "a repair is renamed, though not to nothing" {
  tab = open_tab("/")
  tab.click(role(:tab, "Buttress"))
  tab.type("Name of this repair", " Prop ")
  tab.press("enter")
  tab.type("Name of this repair", "  ")
  tab.press("enter")
  expect design_names(tab)[2] == "Prop" and tab.value("Name of this repair") == "Prop"
}

test "a name that's half typed goes to its own repair when another tab is chosen" {
  tab = open_tab("/")
  tab.click(role(:tab, "Buttress"))
  tab.type("Name of this repair", "Prop")
  tab.click(role(:tab, "Spire off"))
  expect design_names(tab) == ["As found", "New stone", "Prop", "Spire off"]
}

test "the comparison gives each design its own figures" {
  // The lean puts the force 200 mm off centre, where the core ends at 166.
  tab = open_tower(pier, Conditions { lean: 40 })
  tab.click("Paint a repair")
  expect tab.texts(css(".design:nth-child(2) dd")).last() == "nothing painted yet"

  // Half the height halves that, and the pressure is 117.7 kPa × 1.6. The 66 mm that are left
  // allow a wind of 31 kg on each course.
  tab.click("Opening")
  tab.click("Block")
  point_at_cell(tab, 10, 0, lean: 40)
  tab.pointer_down()
  point_at_cell(tab, 25, 4, lean: 40)
  tab.pointer_up()
  expect tab.texts(css(".outcome")) == ["4 joints would start to open", "Every joint stays closed"]
  expect tab.texts(css(".design:nth-child(1) dd")) == [
    "24.00 t",
    "120%",
    "9%",
    "1.89° left to 1.89° right",
    "only in 53 to 167 km/h from the right",
  ]
  expect tab.texts(css(".design:nth-child(2) dd")) == [
    "12.00 t",
    "60%",
    "3%",
    "3.78° left to 3.78° right",
    "up to 100 km/h from the left, 200+ from the right",
    "5.00 m³ removed",
  ]

  tab.click("Show As found")
  expect weights(tab)[2] == "24.00 t"
}

test "a repair with loose stone has no figures in the comparison" {
  tab = open_tower(pier)
  tab.click("New repair")
  tab.click("Rubble")
  press_cell(tab, 5, 5)
  expect tab.texts(css(".outcome")) == ["Every joint stays closed", "Not connected to the ground"]
  expect tab.texts(css(".design:nth-child(2) dd")) == ["0.25 m³ built"]
  expect tab.count(css(".design .thrust")) == 1
}

test "a repair is drawn with its own masonry, and its changes are outlined" {
  tab = open_tower(["##"])
  tab.click("New repair")
  tab.click("Rubble")
  press_cell(tab, 0, 1)
  cell = "M10.0,0.0H20.0v-10H10.0z"
  expect tab.attribute(css("#drawing .changed"), "d") == cell
  expect tab.attribute(css(".design:nth-child(2) .rubble"), "d") == cell
  expect tab.attribute(css(".design:nth-child(1) .rubble"), "d") == ""
}

test "a repair's work follows a correction to the tower as found" {
  tab = open_tower(["~~~"])
  tab.click("New repair")
  tab.click("Sound stone")
  for column in 0..4 { press_cell(tab, 0, column) }
  expect work(tab) == "0.25 m³ built, 0.75 m³ replaced"

  // One of those cells turns out to be sound already, and another to be missing.
  tab.click(role(:tab, "As found"))
  press_cell(tab, 0, 0)
  tab.click("Opening")
  press_cell(tab, 0, 2)
  expect work(tab) == "0.50 m³ built, 0.25 m³ replaced"
}

test "a repair survives the tower as found being painted like it, and then painted back" {
  tab = open_tower(["~~~"])
  tab.click("New repair")
  tab.click("Fill")
  press_cell(tab, 0, 0)
  expect work(tab) == "0.75 m³ replaced"

  tab.click(role(:tab, "As found"))
  press_cell(tab, 0, 0)
  tab.reload()
  tab.click("Weak mortar")
  tab.click("Fill")
  press_cell(tab, 0, 0)
  expect weights(tab)[2] == "1.20 t" and work(tab) == "0.75 m³ replaced"
}

test "a repair's lighter bell survives that bell being tried in the tower as found" {
  tab = open_tab("/")
  start_from(tab, "Twin bell posts")
  for bell in ["Treble", "Bourdon"] {
    tab.click(bell)
    press_cell(tab, 25, 15)
  }

  tab.click(role(:tab, "Lighter bell"))
  expect weights(tab)[1] == "1.00 t"
}
