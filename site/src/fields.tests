// These type in the fields for the depth, a bell's weight and a repair's name.
import test_tabs { css, open_tab, role }
import ./app
import ./model/tower { Bell }
import ./steps { design_names, enter, open_bell_pier, press_all, weights }

with test_tabs

const tonne = Bell { weight: 1000 }

test "each bell is numbered, and has its own weight" {
  tab = open_tab("/")
  expect tab.texts(css("#drawing .bell-number")) == ["1", "2"]
  enter(tab, "Weight of bell 2", "4000")
  expect weights(tab) == ["206.05 t", "5.50 t", "211.55 t"]
  expect tab.value("Weight of bell 1") == "1500"

  // The second is on the right, and is now as large as a bourdon.
  expect tab.count(css(`#drawing .bell[transform="translate(179.5 -350) scale(1.8)"]`)) == 1
  tab.click("Take down bell 1")
  expect tab.value("Weight of bell 1") == "4000" and tab.count("Weight of bell 2") == 0
}

test "the weights that are shown add up, whatever the bell weighs" {
  tab = open_bell_pier(tonne)
  (typed, bells, load) = each(
    ("1005", "1.01 t", "37.01 t"),
    ("50", "0.05 t", "36.05 t"),
    ("10000", "10.00 t", "46.00 t"),
  )
  enter(tab, "Weight of bell 1", typed)
  expect weights(tab) == ["36.00 t", bells, load]
}

test "the depth multiplies the masonry and the work in every design, and not the bells" {
  tab = open_tab("/")
  enter(tab, "Depth", "12")
  expect weights(tab) == ["2472.60 t", "3.00 t", "2475.60 t"]
  expect tab.texts(css(".design:nth-child(3) dd")).last() == "51.00 m³ built, 3.00 m³ replaced"
  expect tab.texts(css(".design:nth-child(4) dd")).last() == "117.00 m³ removed"
  tab.click(role(:tab, "New stone"))
  expect tab.value("Depth") == "12" and weights(tab)[2] == "2521.20 t"
}

test "a weight or a depth that's out of range, or isn't whole, changes nothing" {
  tab = open_bell_pier(tonne)
  (field, typed, kept, limits) = if each(true, false) {
    (
      "Weight of bell 1",
      each("49", "10001", "62.5", ""),
      "1000",
      "A bell's weight is whole kilograms from 50 to 10,000.",
    )
  } else {
    ("Depth", each("0", "13", "1.5", ""), "1", "The depth is whole metres from 1 to 12.")
  }

  enter(tab, field, typed)
  expect tab.is_visible(limits) and tab.value(field) == kept
  expect weights(tab)[2] == "37.00 t" and tab.is_disabled("Undo")
}

test "a weight that's half typed goes to its own design when another tab is chosen" {
  tab = open_tab("/")
  tab.click(role(:tab, "Buttress"))
  tab.type("Weight of bell 1", "600")
  tab.click(role(:tab, "Spire off"))
  expect weights(tab)[1] == "3.00 t" and tab.value("Weight of bell 1") == "1500"
  tab.click(role(:tab, "Buttress"))
  expect weights(tab)[1] == "2.10 t"
}

test "a name that's half typed goes to its own repair when another tab is chosen" {
  tab = open_tab("/")
  tab.click(role(:tab, "Buttress"))
  tab.type("Name of this repair", "Prop")
  tab.click(role(:tab, "Spire off"))
  expect design_names(tab) == ["As found", "New stone", "Prop", "Spire off"]
}

test "a repair's name takes no more than 24 characters" {
  tab = open_tab("/")
  tab.click(role(:tab, "Buttress"))
  tab.type("Name of this repair", "Buttress on the low side")
  press_all(tab, "s enter")
  expect design_names(tab)[2] == "Buttress on the low side"
}
