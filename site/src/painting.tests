// Most of these paint on the first example, which leans by 70 mm in each metre and weighs 209.05 t.
import test_tabs { css, open_tab }
import ./app
import ./model/conditions { Conditions }
import ./model/study { Study }
import ./model/tower { Bell, pictured }
import ./steps { open_study, point_at_cell, press_cell, verdict, weights }

with test_tabs

test "a drag paints under the pointer on a leaning tower, as one step to undo" {
  tab = open_tab("/")
  expect tab.is_disabled("Undo")
  tab.click("Rubble")

  // The pen goes up beside the top of the spire, where the lean has moved it by three cells.
  point_at_cell(tab, 44, 14, lean: 70)
  tab.pointer_down()
  point_at_cell(tab, 47, 14, lean: 70)
  tab.pointer_up()
  expect weights(tab) == ["207.85 t", "3.00 t", "210.85 t"]
  expect (tab.attribute(css("#drawing .rubble"), "d") else "").ends_with(
    "M140.0,-470.0H150.0v-10H140.0z"
  )

  tab.click("Undo")
  expect weights(tab)[2] == "209.05 t" and tab.is_disabled("Undo")
  tab.click("Redo")
  expect weights(tab)[2] == "210.85 t"
}

test "filling the weak mortar with stone closes the joints" {
  tab = open_tab("/")
  tab.click("Fill")
  press_cell(tab, 7, 17, lean: 70)
  expect weights(tab)[0] == "209.85 t"
  expect verdict(tab) == "Every joint stays closed"
}

test "loose stone is reported in place of every result, until it's removed" {
  tab = open_tab("/")
  tab.click("Brush")
  press_cell(tab, 20, 2, lean: 70)
  expect verdict(tab) == "Not connected to the ground"
  expect tab.has_text(css(".verdict p"), "Nothing holds up 9 cells,")
  expect (tab.attribute(css(".loose"), "d") else "").starts_with("M10.0,-190.0H40.0")
  expect tab.count(css(".thrust, .flag, .core, .sum, .track rect")) == 0

  tab.click("Remove what's loose")
  expect weights(tab)[2] == "209.05 t" and tab.count(css("#drawing .thrust")) == 1
}

test "a stroke that the browser interrupts leaves no paint" {
  tab = open_tab("/")
  tab.click("Sound stone")
  tab.finger_down(css("#drawing"), 40.0, -200.0)
  expect verdict(tab) == "Not connected to the ground"
  tab.cancel_touch()
  expect weights(tab)[2] == "209.05 t" and tab.is_disabled("Undo")
}

test "a bell is hung, swapped and taken down, and the base carries it" {
  tab = open_tab("/")
  tab.click("Treble")
  press_cell(tab, 2, 13, lean: 70)
  expect weights(tab) == ["206.05 t", "3.50 t", "209.55 t"]
  expect tab.count(css(`#drawing .bell[transform="translate(139.9 -70) scale(0.9)"]`)) == 1
  tab.click("Bourdon")
  press_cell(tab, 6, 13, lean: 70)
  expect weights(tab) == ["206.05 t", "7.00 t", "213.05 t"]
  press_cell(tab, 6, 13, lean: 70)
  expect weights(tab) == ["206.05 t", "3.00 t", "209.05 t"]
}

test "a bell can't be hung from the sky" {
  tab = open_tab("/")
  tab.click("Tenor")
  press_cell(tab, 20, 2, lean: 70)
  expect tab.is_visible("A bell needs an opening to hang in, with stone overhead.")
  expect tab.is_disabled("Undo")
}

test "rubbing out a bell's stone leaves the bell loose" {
  tab = open_tab("/")
  tab.click("Opening")
  press_cell(tab, 35, 11, lean: 70)
  expect tab.has_text(css(".verdict p"), "Nothing holds up 1 bell,")
}

test "a second finger neither paints nor ends the first one's stroke" {
  tab = open_tab("/")
  tab.click("Sound stone")
  tab.finger_down(css("#drawing"), 25.0, -5.0)
  tab.finger_down(css("#drawing"), 45.0, -205.0, finger: 2)
  tab.finger_up(finger: 2)
  tab.finger_move(css("#drawing"), 35.0, -5.0)
  tab.finger_up()
  expect weights(tab)[2] == "210.25 t"
}

test "loose cells and their bell are removed together, as one step to undo" {
  var tower = pictured(["##..###", "##", "##", "##"])
  tower.courses[3][5].bell = Bell { weight: 500 }
  tab = open_study(Study.of(tower, Conditions {}))
  expect verdict(tab) == "Not connected to the ground"
  expect tab.has_text(css(".verdict p"), "Nothing holds up 3 cells and 1 bell,")

  tab.click("Remove what's loose")
  expect verdict(tab) == "Every joint stays closed" and weights(tab)[..2] == ["4.80 t", "0.00 t"]
  tab.click("Undo")
  expect tab.has_text(css(".verdict p"), "Nothing holds up 3 cells and 1 bell,")
}
