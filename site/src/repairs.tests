// These work on the first example, whose tower as found has a load of 209.05 t.
import test_tabs { BrowserTab, css, open_tab, role }
import ./app
import ./steps { press_cell, verdict, weights }

with test_tabs

fn names(tab: BrowserTab) -> List<Text> { tab.texts(role(:tab)) }

test "each tab shows its own design" {
  tab = open_tab("/")
  expect names(tab) == ["As found", "New stone", "Buttress", "Spire off"]
  expect tab.count(css("#drawing .changed")) == 0

  // Each of 19 cells of weak mortar gains 200 kg.
  tab.click(role(:tab, "New stone"))
  expect weights(tab)[2] == "212.85 t" and verdict(tab) == "Every joint stays closed"
  expect tab.count(css("#drawing .changed")) == 1
}

test "a repair's paint is its own, and the found tower's shows through" {
  tab = open_tab("/")
  tab.click("New repair")
  expect tab.count("New repair") == 0
  tab.click("Sound stone")
  press_cell(tab, 0, 6, lean: 70)
  expect weights(tab)[2] == "209.65 t"

  tab.click(role(:tab, "As found"))
  expect weights(tab)[2] == "209.05 t"
  press_cell(tab, 0, 20, lean: 70)
  tab.click(role(:tab, "Repair 1"))
  expect weights(tab)[2] == "210.25 t"

  // Undo goes back to where the change was made.
  tab.click("Undo")
  expect tab.texts(css("[role=tab][aria-selected=true]")) == ["As found"]
}

test "a repair is renamed, though not to nothing" {
  tab = open_tab("/")
  tab.click(role(:tab, "Buttress"))
  tab.type("Name of this repair", " Prop ")
  tab.press("enter")
  tab.type("Name of this repair", "  ")
  tab.press("enter")
  expect names(tab)[2] == "Prop" and tab.value("Name of this repair") == "Prop"
}

test "a name that's half typed goes to its own repair when another tab is chosen" {
  tab = open_tab("/")
  tab.click(role(:tab, "Buttress"))
  tab.type("Name of this repair", "Prop")
  tab.click(role(:tab, "Spire off"))
  expect names(tab) == ["As found", "New stone", "Prop", "Spire off"]
}

test "a deleted repair comes back with Undo" {
  tab = open_tab("/")
  expect tab.count("Delete this repair") == 0
  tab.click(role(:tab, "Buttress"))
  tab.click("Delete this repair")
  expect names(tab) == ["As found", "New stone", "Spire off"]
  tab.click("Undo")
  expect names(tab) == ["As found", "New stone", "Buttress", "Spire off"]
}
