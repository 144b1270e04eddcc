import test_tabs { css, open_tab }
import ./steps { verdict, weights }

with test_tabs

test "the page opens on a tower with its bells and its line of thrust" {
  tab = open_tab("/")
  expect tab.count(css("#drawing .bell")) == 2
  expect tab.count(css("#drawing .crossing")) == 45
}

test "the load at the base is that of the example's cells and bells" {
  // It has 228 cells of stone, 137 of rubble and 19 of weak mortar, and two tenors.
  tab = open_tab("/")
  expect weights(tab) == ["206.05 t", "3.00 t", "209.05 t"]
}

test "straightening the tower closes its joints" {
  tab = open_tab("/")
  expect verdict(tab) == "8 joints would start to open"
  expect tab.count(css("#drawing .flag.opening")) == 8
  tab.type("Lean", "0")
  tab.type("Wind", "-20")
  expect tab.texts(css(".shown")) == ["upright", "20 km/h from the right"]
  expect verdict(tab) == "Every joint stays closed"
  expect tab.count(css("#drawing .flag.opening")) == 0
}

test "the page fits a phone, a tablet and a laptop" {
  tab = open_tab("/")
  tab.resize(each(360, 800, 1100, 1280), 800)
  tab.click("New repair")
  tab.click("Show the table")
  expect not tab.overflows_horizontally(css("html"))

  // The pointer is only placed rightly if the drawing fills its box.
  drawing = tab.bounding_box(css("#drawing"))
  expect (drawing.width / drawing.height - 420.0 / 520.0).abs() < 0.002
}

test "random clicks, typing and reloads never break the page" {
  set_time_limit(120s)
  tab = open_tab("/")
  tab.run_random_steps(120)
  expect tab.count(css("#drawing")) == 1
}
