// These add and name repairs, and check what each keeps as the tower as found is corrected. The
// first example's tower as found has a load of 209.05 t.
import test_tabs { BrowserTab, css, open_tab, role }
import ./app
import ./examples/examples { Example }
import ./model/tower { Bell }
import ./steps {
  card, design_names, enter, open_bell_pier, open_study, open_tower, press_cell, set_all_bells,
  start_from, verdict, weights,
}

with test_tabs

fn work(tab: BrowserTab) -> Text? { tab.texts(css(".design:nth-child(2) dd")).last() }

test "each tab shows its own design" {
  tab = open_tab("/")
  expect design_names(tab) == ["As found", "New stone", "Buttress", "Spire off"]
  expect tab.count(css("#drawing .changed")) == 0

  // Each of 19 cells of weak mortar gains 200 kg.
  tab.click(role(:tab, "New stone"))
  expect weights(tab)[2] == "212.85 t" and verdict(tab) == "Every joint stays closed"
  expect tab.count(css("#drawing .changed")) == 1
}

test "a repair's paint is its own, and the found tower's shows through" {
  tab = open_tab("/")
  tab.click("New repair")
  expect tab.count("New repair") == 0
  tab.click("Sound stone")
  press_cell(tab, 0, 6, lean: 70)
  expect weights(tab)[2] == "209.65 t"

  tab.click(role(:tab, "As found"))
  expect weights(tab)[2] == "209.05 t"
  press_cell(tab, 0, 20, lean: 70)
  tab.click(role(:tab, "Repair 1"))
  expect weights(tab)[2] == "210.25 t"

  // Undo goes back to where the change was made.
  tab.click("Undo")
  expect tab.texts(css("[role=tab][aria-selected=true]")) == ["As found"]
}

test "a repair is renamed, though not to nothing" {
  tab = open_tab("/")
  tab.click(role(:tab, "Buttress"))
  tab.type("Name of this repair", " Prop ")
  tab.press("enter")
  tab.type("Name of this repair", "  ")
  tab.press("enter")
  expect design_names(tab)[2] == "Prop" and tab.value("Name of this repair") == "Prop"
}

test "a repair's work follows a correction to the tower as found" {
  tab = open_tower(["~~~"])
  tab.click("New repair")
  tab.click("Sound stone")
  for column in 0..4 { press_cell(tab, 0, column) }
  expect work(tab) == "0.25 m³ built, 0.75 m³ replaced"

  // One of those cells turns out to be sound already, and another to be missing.
  tab.click(role(:tab, "As found"))
  press_cell(tab, 0, 0)
  tab.click("Opening")
  press_cell(tab, 0, 2)
  expect work(tab) == "0.50 m³ built, 0.25 m³ replaced"
}

test "a repair survives the tower as found being painted like it, and then painted back" {
  tab = open_tower(["~~~"])
  tab.click("New repair")
  tab.click("Fill")
  press_cell(tab, 0, 0)
  expect work(tab) == "0.75 m³ replaced"

  tab.click(role(:tab, "As found"))
  press_cell(tab, 0, 0)
  tab.reload()
  tab.click("Weak mortar")
  tab.click("Fill")
  press_cell(tab, 0, 0)
  expect weights(tab)[2] == "1.20 t" and work(tab) == "0.75 m³ replaced"
}

test "a repair's lighter bell survives that bell being tried in the tower as found" {
  tab = open_tab("/")
  start_from(tab, "Twin bell posts")
  for bell in ["Treble", "Bourdon"] {
    tab.click(bell)
    press_cell(tab, 25, 15)
  }

  tab.click(role(:tab, "Lighter bell"))
  expect weights(tab)[1] == "1.00 t"
}

test "a repair that fixes a bell keeps it fixed, through each correction to the tower as found" {
  tab = open_bell_pier(Bell { weight: 1000, way: :full_circle })
  tab.click("New repair")
  tab.type("Ringing of bell 1", "Fixed")
  expect card(tab, 2).last() == "1 bell rehung"

  tab.click(role(:tab, "As found"))
  enter(tab, "Weight of bell 1", "1234")
  expect card(tab, 1)[1] == "37.23 t" and card(tab, 2)[1] == "37.23 t"
  expect card(tab, 2).last() == "1 bell rehung"
    and tab.count(css(".design:nth-child(2) .fixed")) == 1

  tab.click("Take down bell 1")
  expect tab.count(css(".design .bell")) == 0
  tab.reload()
  for tool in ["Opening", "Treble", "Sound stone"] {
    tab.click(tool)
    press_cell(tab, 18, 1)
  }

  expect tab.value("Ringing of bell 1") == "fixed"
  tab.type("Ringing of bell 1", "Swung")
  tab.click(role(:tab, "Repair 1"))
  expect (tab.value("Weight of bell 1"), tab.value("Ringing of bell 1")) == ("500", "fixed")
  expect weights(tab) == ["36.00 t", "0.50 t", "36.50 t"]
}

// Bell 2 of Ring of four is the lower right one, of 1,960 kg.
fn press_bell_two(tab: BrowserTab, tool: Str) {
  tab.click(tool)
  press_cell(tab, 33, 15, lean: 35)
}

fn bell_two(tab: BrowserTab) -> (Text, Text) {
  (tab.value("Weight of bell 2"), tab.value("Ringing of bell 2"))
}

test "a bell goes on ringing, whether its new weight is typed or comes from a tool" {
  tab = open_study(Example.ringing_tower.study())
  if each(true, false) {
    enter(tab, "Weight of bell 2", "4000")
  } else {
    press_bell_two(tab, "Bourdon")
  }

  expect bell_two(tab) == ("4000", "full_circle")
  expect verdict(tab) == "20 joints would start to open"
}

test "a bell that a repair swaps follows the ringing as found, but one that it hangs anew is fixed" {
  tab = open_study(Example.ringing_tower.study())
  tab.click("New repair")
  press_bell_two(tab, "Treble")
  expect bell_two(tab) == ("500", "full_circle")
  swapped = card(tab, 4)
  expect (swapped[0], swapped[2], swapped[6])
    == ("1 joint would start to open", "103%", "1 bell hung, 1 bell taken down")

  tab.click(role(:tab, "As found"))
  set_all_bells(tab, "Swung")
  tab.click(role(:tab, "Repair 1"))
  expect bell_two(tab) == ("500", "swung")
  expect (card(tab, 4)[0], card(tab, 4)[2]) == ("Every joint stays closed", "65%")

  press_bell_two(tab, "Treble")
  expect tab.count(css("#drawing .bell")) == 3
  press_bell_two(tab, "Treble")
  expect bell_two(tab) == ("500", "fixed")
}

test "a repair's bell follows the ringing, though it's reweighed again while it's down as found" {
  set_time_limit(120s)
  is_reloading = each(false, true)
  tab = open_study(Example.ringing_tower.study())
  for step in 0..8 {
    match step {
      0 => set_all_bells(tab, "Fixed")
      1 => tab.click("New repair")
      2 => enter(tab, "Weight of bell 2", "1900")
      3 => {
        tab.click(role(:tab, "As found"))
        tab.click("Take down bell 2")
      }
      4 => {
        tab.click(role(:tab, "Repair 1"))
        enter(tab, "Weight of bell 2", "1800")
      }
      5 => {
        tab.click(role(:tab, "As found"))
        press_bell_two(tab, "Tenor")
      }
      6 => enter(tab, "Weight of bell 2", "1960")
      else => set_all_bells(tab, "Full circle")
    }

    if is_reloading { tab.reload() }
  }

  tab.click(role(:tab, "Repair 1"))
  expect bell_two(tab) == ("1800", "full_circle")
  expect (card(tab, 4)[0], card(tab, 4)[2]) == ("5 joints would start to open", "119%")
}
