import json
import test_tabs { BrowserTab, css, open_tab, role }
import ./app
import ./examples/examples { Example }
import ./model/conditions { Conditions }
import ./model/study { Study }
import ./model/tower { pictured }
import ./steps { open_file, open_study, open_tower, pier, press_cell, start_from, verdict, weights }

with test_tabs

test "the study is still there after a reload" {
  tab = open_tab("/")
  tab.click("New repair")
  tab.click("Sound stone")
  press_cell(tab, 0, 6, lean: 70)
  tab.type("Wind", "-40")
  tab.reload()
  expect tab.texts(css("[role=tab][aria-selected=true]")) == ["Repair 1"]
  expect weights(tab) == ["206.65 t", "3.00 t", "209.65 t"] and tab.value("Wind") == "-40"
}

test "two tabs share the study, and neither can undo the other's work" {
  (first, second) = (open_tab("/"), open_tab("/"))
  first.type("Lean", "10")
  expect first.is_enabled("Undo") and second.value("Lean") == "10"
  second.click("New repair")
  expect first.is_disabled("Undo") and first.count(role(:tab)) == 5
}

test "work goes on when the browser has no room to save it" {
  tab = open_tab("/")
  tab.set_storage_full(true)
  tab.type("Lean", "0")
  expect verdict(tab) == "Every joint stays closed"
}

test "saved text that can't be read gives the first example" {
  tab = open_tower(["#"])
  expect weights(tab)[2] == "0.60 t"
  tab.store(:local, "study", each("nonsense", `{"designs":[],"conditions":{}}`))
  tab.reload()
  expect weights(tab)[2] == "209.05 t"
}

test "an example replaces the study, and Undo brings that back" {
  tab = open_tower(["#"])
  start_from(tab, "Plain pier")
  tab.click("Replace")
  expect weights(tab)[2] == "144.00 t" and tab.value("Lean") == "30"
  tab.click("Undo")
  expect weights(tab)[2] == "0.60 t" and tab.value("Lean") == "0"
}

test "a downloaded study opens in someone else's browser" {
  tab = open_tab("/")
  tab.click(role(:tab, "Buttress"))
  tab.type("Lean", "12")
  tab.click("Download")

  other = open_tab("/", browser: "other")
  open_file(other, tab.downloads()[0].body)
  expect weights(other) == ["216.45 t", "3.00 t", "219.45 t"] and other.value("Lean") == "12"
}

test "a file that isn't a study changes nothing" {
  design = `{"name":"As found","tower":{"picture":["#"],"bells":[]}}`
  tab = open_tab("/")
  text = each(
    "Minutes of the last meeting",
    `{"designs":[DESIGN],"conditions":{"lean":500}}`,
    `{"designs":[DESIGN],"conditions":{},"shown":1}`,
    `{"designs":[DESIGN],"conditions":{},"depth":0}`,
    `{"designs":[DESIGN],"conditions":{},"depth":13}`,
    `{"designs":[DESIGN],"conditions":{},"depth":1.5}`,
  )
  open_file(tab, text.replace("DESIGN", design), name: "notes.json")
  expect tab.is_visible("notes.json isn't a study from this page, so nothing has changed.")
  expect weights(tab)[2] == "209.05 t"
}

test "looking at a repair in another tab leaves Undo able to bring a study back" {
  first = open_tower(["#"])
  start_from(first, "Slender campanile")
  first.click("Replace")
  open_tab("/").click(role(:tab, "Bell out"))
  expect first.is_enabled("Undo")
  first.click("Undo")
  expect weights(first)[2] == "0.60 t"
}

type Step = slide | look | undo
type Turns = List<(Bool, Step)> where it.size <= 6

test "a tab can undo just the changes that it has made since the other tab's last" (turns: Turns) {
  var study = Study.of(pictured(["#"]), Conditions {})
  study.add_repair()
  tabs = [open_study(study), open_tab("/")]

  // Each change is to the other slider from the last, so that it's a step of its own.
  var (owner, changes) = (0, 0)
  for turn, (is_second, step) in turns {
    (index, tab) = (Int(is_second), tabs[Int(is_second)])
    match step {
      :slide => {
        if index != owner { (owner, changes) = (index, 0) }
        tab.type(if changes % 2 == 0 { "Lean" } else { "Wind" }, "{turn + 1}")
        changes += 1
      }
      :look => tab.click(css("[role=tab][aria-selected=false]"))
      :undo => if index == owner and changes > 0 {
        tab.click("Undo")
        changes -= 1
      }
    }

    for at, other in tabs {
      expect other.is_enabled("Undo") == (at == owner and changes > 0)
    }
  }
}

fn opened_with(tower: Str) -> BrowserTab {
  tab = open_tab("/")
  text = `{"designs":[{"name":"As found","tower":` + tower + `}],"conditions":{}}`
  open_file(tab, text, name: "edited.json")
  tab
}

test "stone over an empty ground course in a file is reported as loose" {
  expect verdict(opened_with(`{"picture":["##",""],"bells":[]}`)) == "Not connected to the ground"
}

test "a file that hangs two bells from one cell is refused" {
  bells = `{"level":1,"column":1,"bell":"bourdon"},{"level":1,"column":1,"bell":"treble"}`
  tab = opened_with(`{"picture":["###","#.#"],"bells":[` + bells + `]}`)
  expect tab.is_visible("edited.json isn't a study from this page, so nothing has changed.")
}

test "a file is refused if a bell's weight is out of range, or isn't whole" {
  (weight, load) =
    each(("50", "0.65 t"), ("49", "209.05 t"), ("10001", "209.05 t"), ("62.5", "209.05 t"))
  tab = opened_with(`{"picture":["#"],"bells":[{"level":0,"column":0,"weight":` + weight + `}]}`)
  expect weights(tab)[2] == load
  expect tab.is_visible("edited.json isn't a study from this page, so nothing has changed.")
    == (weight != "50")
}

test "the page says so when it shows the example in place of a study that it can't read" {
  tab = open_tower(["#"])
  expect tab.texts(role(:alert)) == []
  tab.store(:local, "study", "nonsense")
  tab.reload()
  expect tab.texts(role(:alert))
    == ["The study that this browser had saved couldn't be read, so this is an example."]
  tab.type("Lean", "0")
  expect tab.texts(role(:alert)) == [] and tab.stored(:local, "study.unread") == "nonsense"
}

// The page downloaded this before a study had a depth, or a bell a weight and a way of its own.
const older_study: [u8] = embed "st_aldhelm_before_ringing.json"

test "an older study opens 1 m deep with fixed bells, from a file or from the browser" {
  expect json.decode<Study>(older_study) == Example.st_aldhelm.study()
  tab = open_tower(["#"])
  if each(true, false) {
    open_file(tab, older_study)
    tab.click("Replace")
  } else {
    tab.store(:local, "study", older_study.utf8_lossy())
    tab.reload()
  }

  expect weights(tab)[2] == "209.05 t" and verdict(tab) == "8 joints would start to open"
  expect (tab.value("Depth"), tab.value("Ringing of bell 1")) == ("1", "fixed")
  expect tab.texts(role(:alert)) == []
}
