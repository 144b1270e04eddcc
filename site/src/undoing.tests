// These press Ctrl+Z in the fields, where the browser has an Undo of its own.
import test_tabs { open_tab, role }
import ./app
import ./examples/examples { Example }
import ./steps { enter, open_study, verdict, weights }

with test_tabs

test "Ctrl+Z in the depth undoes the change that was entered" {
  tab = open_study(Example.ringing_tower.study())
  enter(tab, "Depth", "5")
  tab.press("ctrl+z")
  expect (tab.value("Depth"), verdict(tab)) == ("3", "5 joints would start to open")

  match each("reload", "button", "keys") {
    "reload" => {
      tab.reload()
      expect (tab.value("Depth"), verdict(tab)) == ("3", "5 joints would start to open")
      return
    }
    "button" => tab.click("Redo")
    else => tab.press("ctrl+shift+z")
  }

  expect (tab.value("Depth"), verdict(tab)) == ("5", "Every joint stays closed")
}

test "Ctrl+Z in a weight undoes the change that was entered" {
  tab = open_study(Example.ringing_tower.study())
  enter(tab, "Weight of bell 2", "500")
  expect weights(tab)[1] == "3.71 t"
  tab.press("ctrl+z")
  expect tab.value("Weight of bell 2") == "1960" and weights(tab)[1..] == ["5.17 t", "402.52 t"]
}

test "Ctrl+Z in a repair's name undoes the change that was entered" {
  tab = open_tab("/")
  tab.click(role(:tab, "Buttress"))
  enter(tab, "Name of this repair", "Prop")
  tab.press("ctrl+z")
  expect tab.value("Name of this repair") == "Buttress" and tab.texts(role(:tab))[2] == "Buttress"
}
