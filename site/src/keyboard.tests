// These work the page by the keys alone.
import test_tabs { css, role }
import ./app
import ./model/tower { Bell }
import ./steps { at_the_drawing, open_bell_pier, pier, press_all, verdict, weights }

with test_tabs

test "a tower is painted, opened and hung with a bell by the keys alone" {
  tab = at_the_drawing([])
  press_all(tab, "1 k space up up right right space")
  expect weights(tab)[2] == "5.40 t"
  press_all(tab, "4 p left down space down space 5 space")
  expect weights(tab) == ["4.20 t", "0.50 t", "4.70 t"]
  expect tab.texts(css(".frame .sr-only")) == ["Opening, column 16, 0.0 m up"]
  press_all(tab, "ctrl+z ctrl+z ctrl+shift+z")
  expect weights(tab)[2] == "4.20 t"
}

test "the arrows walk up the joints" {
  tab = at_the_drawing(pier)
  press_all(tab, "up up up")
  expect tab.texts(css(".inspector h2")) == ["Joint 1.0 m up"]
}

test "typing a repair's name picks no tool" {
  tab = at_the_drawing(pier)
  tab.click("New repair")
  tab.press_in("Name of this repair", "1")
  expect tab.attribute("Inspect", "aria-pressed") == "true"
}

test "the keys are listed" {
  tab = at_the_drawing(pier)
  tab.click("Keys")
  expect tab.has_text(role(:dialog), "Abandon a stroke")
  tab.press("escape")
  expect tab.count(role(:dialog)) == 0
}

test "a bell's weight and way are set by the keys, which pick no tool meanwhile" {
  tab = open_bell_pier(Bell { weight: 1000 })
  tab.resize(1400, 900)
  expect tab.bounding_box("Weight of bell 1").width > 0.0
  tab.focus("Weight of bell 1")
  for key in ["up", "tab", "down", "f"] { tab.press(key) }
  expect (tab.value("Weight of bell 1"), tab.value("Ringing of bell 1")) == ("1001", "full_circle")
  expect verdict(tab) == "19 joints would start to open"
  expect tab.attribute("Inspect", "aria-pressed") == "true"
}
