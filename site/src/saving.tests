// These read back the study that the browser keeps.
import test_tabs { css, open_tab, role }
import ./app
import ./steps { open_tower, press_cell, verdict, weights }

with test_tabs

test "the study is still there after a reload" {
  tab = open_tab("/")
  tab.click("New repair")
  tab.click("Sound stone")
  press_cell(tab, 0, 6, lean: 70)
  tab.type("Wind", "-40")
  tab.reload()
  expect tab.texts(css("[role=tab][aria-selected=true]")) == ["Repair 1"]
  expect weights(tab) == ["206.65 t", "3.00 t", "209.65 t"] and tab.value("Wind") == "-40"
}

test "work goes on when the browser has no room to save it" {
  tab = open_tab("/")
  tab.set_storage_full(true)
  tab.type("Lean", "0")
  expect verdict(tab) == "Every joint stays closed"
}

test "saved text that can't be read gives the first example" {
  tab = open_tower(["#"])
  expect weights(tab)[2] == "0.60 t"
  tab.store(:local, "study", each("nonsense", `{"designs":[],"conditions":{}}`))
  tab.reload()
  expect weights(tab)[2] == "209.05 t"
}

test "the page says so when it shows the example in place of a study that it can't read" {
  tab = open_tower(["#"])
  expect tab.texts(role(:alert)) == []
  tab.store(:local, "study", "nonsense")
  tab.reload()
  expect tab.texts(role(:alert))
    == ["The study that this browser had saved couldn't be read, so this is an example."]
  tab.type("Lean", "0")
  expect tab.texts(role(:alert)) == [] and tab.stored(:local, "study.unread") == "nonsense"
}
