// Start from and Open ask before they replace someone's work.
import json
import test_tabs { BrowserTab, css, open_tab, role }
import ./app
import ./examples/examples { Example }
import ./steps {
  enter, open_file, open_study, open_tower, pier, press_cell, set_all_bells, start_from, weights,
}

with test_tabs

// Its load at the base is 209.05 t.
fn good_file() -> Text { json.encode(Example.st_aldhelm.study()) }

fn is_asking(tab: BrowserTab) -> Bool { tab.count(css("dialog[open]")) > 0 }

test "one painted cell is asked about, kept on declining, and brought back by Undo" {
  tab = open_tab("/")
  tab.type("Lean", "10")
  start_from(tab, "Plain pier")
  expect not is_asking(tab) and weights(tab)[2] == "144.00 t"

  tab.click("Sound stone")
  press_cell(tab, 0, 10, lean: 30)
  tab.reload()
  start_from(tab, "Empty ground")
  expect is_asking(tab)
  expect tab.has_text(css("dialog"), "will be replaced. To keep a copy, cancel and press Download")
  tab.click("Cancel")
  expect not is_asking(tab) and weights(tab)[2] == "144.60 t"

  open_file(tab, good_file())
  expect is_asking(tab) and weights(tab)[2] == "144.60 t"
  tab.click("Replace")
  expect weights(tab)[2] == "209.05 t"
  tab.click("Undo")
  expect weights(tab)[2] == "144.60 t"
}

test "no example is asked about, whatever its lean, its wind and the design that's shown" {
  var study = Example.all[each(0..Example.all.size)].study()
  (study.conditions.lean, study.conditions.wind) = (-7, 33)
  study.shown = study.designs.size - 1
  tab = open_study(study)
  if each(true, false) { start_from(tab, "St Aldhelm's") } else { open_file(tab, good_file()) }
  expect not is_asking(tab) and weights(tab)[2] == "209.05 t" and tab.value("Lean") == "70"
}

type Work = paint | bell | weight | way | all_ways | depth | add | rename | delete

test "any work on a repair is asked about, though another design is shown" {
  tab = open_tab("/")
  tab.click(role(:tab, "Buttress"))
  match Work.all[each(0..Work.all.size)] {
    :paint => for key in ["2", "space", "space"] { tab.press_in(css("#drawing"), key) }
    :bell => for key in ["5", "down", "left", "space"] { tab.press_in(css("#drawing"), key) }
    :weight => enter(tab, "Weight of bell 1", "1501")
    :way => tab.type("Ringing of bell 1", "Swung")
    :all_ways => set_all_bells(tab, "Full circle")
    :depth => enter(tab, "Depth", "2")
    :add => tab.click("New repair")
    :rename => tab.type("Name of this repair", "Prop")
    :delete => tab.click("Delete this repair")
  }

  tab.click(role(:tab, "As found"))
  start_from(tab, "St Aldhelm's")
  expect is_asking(tab)
}

test "a stroke that's still open on empty ground is asked about, and kept" {
  tab = open_tower([])
  for key in ["1", "space", "up"] { tab.press_in(css("#drawing"), key) }
  open_file(tab, good_file())
  tab.click("Cancel")
  expect weights(tab)[2] == "1.20 t"
}

test "declining changes neither the study, the tool, the inspected joint, Undo nor Redo" {
  tab = open_tower(["#", "#"])
  tab.type("Lean", "5")
  tab.type("Wind", "5")
  tab.click("Undo")
  tab.click("Joint above")
  (screen, stored) = (tab.screen(), tab.stored(:local, "study"))
  if each(true, false) { start_from(tab, "Empty ground") } else { open_file(tab, good_file()) }

  // The shortcuts mustn't act on the page behind the question.
  for key in ["ctrl+z", "2"] { tab.press(key) }
  if each(true, false) { tab.click("Cancel") } else { tab.press("escape") }
  expect tab.screen() == screen and tab.stored(:local, "study") == stored
  expect tab.attribute("Inspect", "aria-pressed") == "true"
  expect tab.is_enabled("Undo") and tab.is_enabled("Redo")
}

test "a file that was declined can be chosen again" {
  tab = open_tower(["#"])
  for answer in ["Cancel", "Replace"] {
    open_file(tab, good_file())
    tab.click(answer)
  }

  expect weights(tab)[2] == "209.05 t"
}

test "a file that can't be read is refused without the question" {
  tab = open_tower(["#"])
  open_file(tab, "Minutes of the last meeting")
  expect tab.is_visible("study.json isn't a study from this page, so nothing has changed.")
  expect not is_asking(tab) and weights(tab)[2] == "0.60 t"
}

test "Undo brings back what another tab did while the question was open" {
  (first, second) = (open_tower(["#"]), open_tab("/"))
  start_from(first, "Plain pier")
  second.click("New repair")
  first.click("Replace")
  expect second.count(role(:tab)) == 1
  first.click("Undo")
  expect second.count(role(:tab)) == 2
}

test "an example replaces the study, and Undo brings that back" {
  tab = open_tower(["#"])
  start_from(tab, "Plain pier")
  tab.click("Replace")
  expect weights(tab)[2] == "144.00 t" and tab.value("Lean") == "30"
  tab.click("Undo")
  expect weights(tab)[2] == "0.60 t" and tab.value("Lean") == "0"
}
