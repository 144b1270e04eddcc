// These download a study, and open files that are sound, old, edited by hand or not studies at all.
import json
import test_tabs { BrowserTab, open_tab, role }
import ./app
import ./examples/examples { Example }
import ./model/conditions { Conditions }
import ./model/study { Study }
import ./model/tower { Bell, pictured }
import ./steps {
  card, enter, open_bell_pier, open_file, open_study, open_tower, press_cell, set_all_bells,
  verdict, weights,
}

with test_tabs

test "a downloaded study opens in someone else's browser" {
  tab = open_tab("/")
  tab.click(role(:tab, "Buttress"))
  tab.type("Lean", "12")
  tab.click("Download")

  other = open_tab("/", browser: "other")
  open_file(other, tab.downloads()[0].body)
  expect weights(other) == ["216.45 t", "3.00 t", "219.45 t"] and other.value("Lean") == "12"
}

test "the depth, the weights and the ways are saved, and downloaded" {
  tab = open_bell_pier(Bell { weight: 1000 })
  enter(tab, "Depth", "2")
  enter(tab, "Weight of bell 1", "1001")
  set_all_bells(tab, "Full circle")
  tab.reload()
  tab.click("Download")

  other = open_tab("/", browser: "other")
  open_file(other, tab.downloads()[0].body)
  expect ["Depth", "Weight of bell 1", "Ringing of bell 1"].map(field => other.value(field))
    == ["2", "1001", "full_circle"]
  expect verdict(other) == "13 joints would start to open"
}

test "a file that isn't a study changes nothing" {
  design = `{"name":"As found","tower":{"picture":["#"],"bells":[]}}`
  tab = open_tab("/")
  text = each(
    "Minutes of the last meeting",
    `{"designs":[DESIGN],"conditions":{"lean":500}}`,
    `{"designs":[DESIGN],"conditions":{},"shown":1}`,
    `{"designs":[DESIGN],"conditions":{},"depth":0}`,
    `{"designs":[DESIGN],"conditions":{},"depth":13}`,
    `{"designs":[DESIGN],"conditions":{},"depth":1.5}`,
  )
  open_file(tab, text.replace("DESIGN", design), name: "notes.json")
  expect tab.is_visible("notes.json isn't a study from this page, so nothing has changed.")
  expect weights(tab)[2] == "209.05 t"
}

fn opened_with(tower: Str) -> BrowserTab {
  tab = open_tab("/")
  text = `{"designs":[{"name":"As found","tower":` + tower + `}],"conditions":{}}`
  open_file(tab, text, name: "edited.json")
  tab
}

test "stone over an empty ground course in a file is reported as loose" {
  expect verdict(opened_with(`{"picture":["##",""],"bells":[]}`)) == "Not connected to the ground"
}

test "a file that hangs two bells from one cell is refused" {
  bells = `{"level":1,"column":1,"bell":"bourdon"},{"level":1,"column":1,"bell":"treble"}`
  tab = opened_with(`{"picture":["###","#.#"],"bells":[` + bells + `]}`)
  expect tab.is_visible("edited.json isn't a study from this page, so nothing has changed.")
}

test "a file is refused if a bell's weight is out of range, or isn't whole" {
  (weight, load) =
    each(("50", "0.65 t"), ("49", "209.05 t"), ("10001", "209.05 t"), ("62.5", "209.05 t"))
  tab = opened_with(`{"picture":["#"],"bells":[{"level":0,"column":0,"weight":` + weight + `}]}`)
  expect weights(tab)[2] == load
  expect tab.is_visible("edited.json isn't a study from this page, so nothing has changed.")
    == (weight != "50")
}

// The page downloaded this before a study had a depth, or a bell a weight and a way of its own.
const older_study: [u8] = embed "st_aldhelm_before_ringing.json"

test "an older study opens 1 m deep with fixed bells, from a file or from the browser" {
  expect json.decode<Study>(older_study) == Example.st_aldhelm.study()
  tab = open_tower(["#"])
  if each(true, false) {
    open_file(tab, older_study)
    tab.click("Replace")
  } else {
    tab.store(:local, "study", older_study.utf8_lossy())
    tab.reload()
  }

  expect weights(tab)[2] == "209.05 t" and verdict(tab) == "8 joints would start to open"
  expect (tab.value("Depth"), tab.value("Ringing of bell 1")) == ("1", "fixed")
  expect tab.texts(role(:alert)) == []
}

// An earlier version of the page downloaded this after the next test's steps. Its last repair has
// an entry of each kind in `matched`.
const matched_study: [u8] = embed "ring_of_four_matched.json"

test "a download records what a repair owns, where the tower as found has come to match it" {
  set_time_limit(120s)
  tab = open_study(Example.ringing_tower.study())
  tab.click("New repair")
  tab.click("Rubble")
  for is_repair in [true, false] {
    enter(tab, "Weight of bell 1", "1000")
    tab.type("Ringing of bell 2", "Swung")
    if is_repair { enter(tab, "Weight of bell 3", "600") } else { tab.click("Take down bell 3") }
    press_cell(tab, 0, 10, lean: 35)
    tab.click(role(:tab, "As found"))
  }

  expect card(tab, 4)[1..3] == ["401.49 t", "90%"] and card(tab, 4)[6] == "1 bell hung"
  tab.click("Download")
  expect tab.downloads()[0].text() == matched_study.utf8_lossy()
}

test "a repair from an earlier download keeps what it owns, and follows in the rest" {
  set_time_limit(120s)
  tab = open_tab("/")
  open_file(tab, matched_study)
  tab.click("Sound stone")
  press_cell(tab, 0, 10, lean: 35)
  tab.click("Treble")
  press_cell(tab, 39, 11, lean: 35)
  enter(tab, "Weight of bell 1", "1420")
  set_all_bells(tab, "Fixed")

  tab.click(role(:tab, "Repair 1"))
  expect [1, 2, 3, 4].map(bell => tab.value("Weight of bell {bell}"))
    == ["1000", "1960", "600", "1030"]
  expect [1, 2, 3, 4].map(bell => tab.value("Ringing of bell {bell}"))
    == ["fixed", "swung", "fixed", "fixed"]
  expect card(tab, 4)[1..3] == ["401.49 t", "55%"]
  expect card(tab, 4)[6] == "0.75 m³ replaced, 2 bells hung, 2 bells taken down, 1 bell rehung"
}

test "a file opens if it has 6,000,000 bytes, and is refused with one more" {
  set_time_limit(120s)
  (size, load, is_refused) = each((6_000_000, "0.60 t", false), (6_000_001, "144.00 t", true))
  tab = open_study(Example.pier.study())
  study = json.encode(Study.of(pictured(["#"]), Conditions {}))
  open_file(tab, study + " ".repeat(size - study.size))
  expect weights(tab)[2] == load
  expect tab.is_visible("study.json isn't a study from this page, so nothing has changed.")
    == is_refused
}
