// These set the depth and the bells through their fields, and read back what's kept.
import test_tabs { BrowserTab, css, open_tab, role }
import ./app
import ./examples/examples { Example }
import ./model/tower { Bell }
import ./steps {
  card, enter, open_bell_pier, open_study, press_cell, set_all_bells, verdict, weights,
}

with test_tabs

const tonne = Bell { weight: 1000 }

test "each bell is numbered, and has its own weight" {
  tab = open_tab("/")
  expect tab.texts(css("#drawing .bell-number")) == ["1", "2"]
  enter(tab, "Weight of bell 2", "4000")
  expect weights(tab) == ["206.05 t", "5.50 t", "211.55 t"]
  expect tab.value("Weight of bell 1") == "1500"

  // The second is on the right, and is now as large as a bourdon.
  expect tab.count(css(`#drawing .bell[transform="translate(179.5 -350) scale(1.8)"]`)) == 1
  tab.click("Take down bell 1")
  expect tab.value("Weight of bell 1") == "4000" and tab.count("Weight of bell 2") == 0
}

test "the weights that are shown add up, whatever the bell weighs" {
  tab = open_bell_pier(tonne)
  (typed, bells, load) = each(
    ("1005", "1.01 t", "37.01 t"),
    ("50", "0.05 t", "36.05 t"),
    ("10000", "10.00 t", "46.00 t"),
  )
  enter(tab, "Weight of bell 1", typed)
  expect weights(tab) == ["36.00 t", bells, load]
}

test "the depth multiplies the masonry and the work in every design, and not the bells" {
  tab = open_tab("/")
  enter(tab, "Depth", "12")
  expect weights(tab) == ["2472.60 t", "3.00 t", "2475.60 t"]
  expect tab.texts(css(".design:nth-child(3) dd")).last() == "51.00 m³ built, 3.00 m³ replaced"
  expect tab.texts(css(".design:nth-child(4) dd")).last() == "117.00 m³ removed"
  tab.click(role(:tab, "New stone"))
  expect tab.value("Depth") == "12" and weights(tab)[2] == "2521.20 t"
}

test "a weight or a depth that's out of range, or isn't whole, changes nothing" {
  tab = open_bell_pier(tonne)
  (field, typed, kept, limits) = if each(true, false) {
    (
      "Weight of bell 1",
      each("49", "10001", "62.5", ""),
      "1000",
      "A bell's weight is whole kilograms from 50 to 10,000.",
    )
  } else {
    ("Depth", each("0", "13", "1.5", ""), "1", "The depth is whole metres from 1 to 12.")
  }

  enter(tab, field, typed)
  expect tab.is_visible(limits) and tab.value(field) == kept
  expect weights(tab)[2] == "37.00 t" and tab.is_disabled("Undo")
}

test "a weight that's half typed goes to its own design when another tab is chosen" {
  tab = open_tab("/")
  tab.click(role(:tab, "Buttress"))
  tab.type("Weight of bell 1", "600")
  tab.click(role(:tab, "Spire off"))
  expect weights(tab)[1] == "3.00 t" and tab.value("Weight of bell 1") == "1500"
  tab.click(role(:tab, "Buttress"))
  expect weights(tab)[1] == "2.10 t"
}

test "St Aldhelm's is rung at its full depth, and its repairs ring with it" {
  tab = open_tab("/")
  enter(tab, "Depth", "5")
  set_all_bells(tab, "Full circle")
  expect card(tab, 1)[..3] == ["10 joints would start to open", "1033.25 t", "155%"]
  (new_stone, buttress) = (card(tab, 2), card(tab, 3))
  expect (new_stone[0], new_stone[2], new_stone[6])
    == ("Every joint stays closed", "68%", "23.75 m³ replaced")
  expect (buttress[0], buttress[2]) == ("Every joint stays closed", "64%")
}

test "a repair that fixes a bell keeps it fixed, through each correction to the tower as found" {
  tab = open_bell_pier(Bell { weight: 1000, way: :full_circle })
  tab.click("New repair")
  tab.type("Ringing of bell 1", "Fixed")
  expect card(tab, 2).last() == "1 bell rehung"

  tab.click(role(:tab, "As found"))
  enter(tab, "Weight of bell 1", "1234")
  expect card(tab, 1)[1] == "37.23 t" and card(tab, 2)[1] == "37.23 t"
  expect card(tab, 2).last() == "1 bell rehung"
    and tab.count(css(".design:nth-child(2) .fixed")) == 1

  tab.click("Take down bell 1")
  expect tab.count(css(".design .bell")) == 0
  tab.reload()
  for tool in ["Opening", "Treble", "Sound stone"] {
    tab.click(tool)
    press_cell(tab, 18, 1)
  }

  expect tab.value("Ringing of bell 1") == "fixed"
  tab.type("Ringing of bell 1", "Swung")
  tab.click(role(:tab, "Repair 1"))
  expect (tab.value("Weight of bell 1"), tab.value("Ringing of bell 1")) == ("500", "fixed")
  expect weights(tab) == ["36.00 t", "0.50 t", "36.50 t"]
}

// Bell 2 of Ring of four is the lower right one, of 1,960 kg.
fn press_bell_two(tab: BrowserTab, tool: Str) {
  tab.click(tool)
  press_cell(tab, 33, 15, lean: 35)
}

fn bell_two(tab: BrowserTab) -> (Text, Text) {
  (tab.value("Weight of bell 2"), tab.value("Ringing of bell 2"))
}

test "a bell goes on ringing, whether its new weight is typed or comes from a tool" {
  tab = open_study(Example.ringing_tower.study())
  if each(true, false) {
    enter(tab, "Weight of bell 2", "4000")
  } else {
    press_bell_two(tab, "Bourdon")
  }

  expect bell_two(tab) == ("4000", "full_circle")
  expect verdict(tab) == "20 joints would start to open"
}

test "a bell that a repair swaps follows the ringing as found, but one that it hangs anew is fixed" {
  tab = open_study(Example.ringing_tower.study())
  tab.click("New repair")
  press_bell_two(tab, "Treble")
  expect bell_two(tab) == ("500", "full_circle")
  swapped = card(tab, 4)
  expect (swapped[0], swapped[2], swapped[6])
    == ("1 joint would start to open", "103%", "1 bell hung, 1 bell taken down")

  tab.click(role(:tab, "As found"))
  set_all_bells(tab, "Swung")
  tab.click(role(:tab, "Repair 1"))
  expect bell_two(tab) == ("500", "swung")
  expect (card(tab, 4)[0], card(tab, 4)[2]) == ("Every joint stays closed", "65%")

  press_bell_two(tab, "Treble")
  expect tab.count(css("#drawing .bell")) == 3
  press_bell_two(tab, "Treble")
  expect bell_two(tab) == ("500", "fixed")
}

test "a repair's bell follows the ringing, though it's reweighed again while it's down as found" {
  set_time_limit(120s)
  is_reloading = each(false, true)
  tab = open_study(Example.ringing_tower.study())
  for step in 0..8 {
    match step {
      0 => set_all_bells(tab, "Fixed")
      1 => tab.click("New repair")
      2 => enter(tab, "Weight of bell 2", "1900")
      3 => {
        tab.click(role(:tab, "As found"))
        tab.click("Take down bell 2")
      }
      4 => {
        tab.click(role(:tab, "Repair 1"))
        enter(tab, "Weight of bell 2", "1800")
      }
      5 => {
        tab.click(role(:tab, "As found"))
        press_bell_two(tab, "Tenor")
      }
      6 => enter(tab, "Weight of bell 2", "1960")
      else => set_all_bells(tab, "Full circle")
    }

    if is_reloading { tab.reload() }
  }

  tab.click(role(:tab, "Repair 1"))
  expect bell_two(tab) == ("1800", "full_circle")
  expect (card(tab, 4)[0], card(tab, 4)[2]) == ("5 joints would start to open", "119%")
}

test "a bell's weight and way are set by the keys, which pick no tool meanwhile" {
  tab = open_bell_pier(tonne)
  tab.resize(1400, 900)
  expect tab.bounding_box("Weight of bell 1").width > 0.0
  tab.focus("Weight of bell 1")
  for key in ["up", "tab", "down", "f"] { tab.press(key) }
  expect (tab.value("Weight of bell 1"), tab.value("Ringing of bell 1")) == ("1001", "full_circle")
  expect verdict(tab) == "19 joints would start to open"
  expect tab.attribute("Inspect", "aria-pressed") == "true"
}
