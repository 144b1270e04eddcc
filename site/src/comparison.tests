// These read back the cards, which set the designs side by side.
import test_tabs { css, open_tab }
import ./app
import ./model/conditions { Conditions }
import ./steps {
  card, enter, open_tower, pier, point_at_cell, press_cell, set_all_bells, start_from, verdict,
  weights,
}

with test_tabs

test "the comparison gives each design its own figures" {
  // The lean puts the force 200 mm off centre, where the core ends at 166.
  tab = open_tower(pier, Conditions { lean: 40 })
  tab.click("Paint a repair")
  expect tab.texts(css(".design:nth-child(2) dd")).last() == "nothing painted yet"

  // Half the height halves that, and the pressure is 117.7 kPa × 1.6. The 66 mm that are left
  // allow a wind of 31 kg on each course.
  tab.click("Opening")
  tab.click("Block")
  point_at_cell(tab, 10, 0, lean: 40)
  tab.pointer_down()
  point_at_cell(tab, 25, 4, lean: 40)
  tab.pointer_up()
  expect tab.texts(css(".outcome")) == ["4 joints would start to open", "Every joint stays closed"]
  expect tab.texts(css(".design:nth-child(1) dd")) == [
    "24.00 t",
    "120%",
    "9%",
    "1.89° left to 1.89° right",
    "only in 53 to 167 km/h from the right",
  ]
  expect tab.texts(css(".design:nth-child(2) dd")) == [
    "12.00 t",
    "60%",
    "3%",
    "3.78° left to 3.78° right",
    "up to 100 km/h from the left, 200+ from the right",
    "5.00 m³ removed",
  ]

  tab.click("Show As found")
  expect weights(tab)[2] == "24.00 t"
}

test "a repair with loose stone has no figures in the comparison" {
  tab = open_tower(pier)
  tab.click("New repair")
  tab.click("Rubble")
  press_cell(tab, 5, 5)
  expect tab.texts(css(".outcome")) == ["Every joint stays closed", "Not connected to the ground"]
  expect tab.texts(css(".design:nth-child(2) dd")) == ["0.25 m³ built"]
  expect tab.count(css(".design .thrust")) == 1
}

test "a repair is drawn with its own masonry, and its changes are outlined" {
  tab = open_tower(["##"])
  tab.click("New repair")
  tab.click("Rubble")
  press_cell(tab, 0, 1)
  cell = "M10.0,0.0H20.0v-10H10.0z"
  expect tab.attribute(css("#drawing .changed"), "d") == cell
  expect tab.attribute(css(".design:nth-child(2) .rubble"), "d") == cell
  expect tab.attribute(css(".design:nth-child(1) .rubble"), "d") == ""
}

test "St Aldhelm's is rung at its full depth, and its repairs ring with it" {
  tab = open_tab("/")
  enter(tab, "Depth", "5")
  set_all_bells(tab, "Full circle")
  expect card(tab, 1)[..3] == ["10 joints would start to open", "1033.25 t", "155%"]
  (new_stone, buttress) = (card(tab, 2), card(tab, 3))
  expect (new_stone[0], new_stone[2], new_stone[6])
    == ("Every joint stays closed", "68%", "23.75 m³ replaced")
  expect (buttress[0], buttress[2]) == ("Every joint stays closed", "64%")
}

test "the example in README.md runs as it's shown" {
  tab = open_tab("/")
  start_from(tab, "Ring of four")
  expect verdict(tab) == "5 joints would start to open" and weights(tab)[2] == "402.52 t"
  expect tab.texts(css(".verdict .caution")) == ["With the bells silent, every joint stays closed."]
  expect card(tab, 1)[..3] == ["5 joints would start to open", "402.52 t", "121%"]
  expect card(tab, 2)[..3] == ["Every joint stays closed", "402.52 t", "71%"]
  expect card(tab, 3)[..3] == ["Every joint stays closed", "463.72 t", "87%"]
  expect (card(tab, 2)[6], card(tab, 3)[6]) == ("4 bells rehung", "25.50 m³ built")
}
