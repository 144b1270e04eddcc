// These press Ctrl+Z in the fields, where the browser has an Undo of its own.
import json
import random
import test_tabs { BrowserTab, css, open_tab, role }
import ./app
import ./examples/examples { Example }
import ./model/findings { findings_for }
import ./model/study { Study }
import ./model/survey { joints_in }
import ./steps { enter, open_study, verdict, weights }
import ./wording { headline }

with test_tabs

test "Ctrl+Z in the depth undoes the change that was entered" {
  tab = open_study(Example.ringing_tower.study())
  enter(tab, "Depth", "5")
  tab.press("ctrl+z")
  expect (tab.value("Depth"), verdict(tab)) == ("3", "5 joints would start to open")

  match each("reload", "button", "keys") {
    "reload" => {
      tab.reload()
      expect (tab.value("Depth"), verdict(tab)) == ("3", "5 joints would start to open")
      return
    }
    "button" => tab.click("Redo")
    else => tab.press("ctrl+shift+z")
  }

  expect (tab.value("Depth"), verdict(tab)) == ("5", "Every joint stays closed")
}

test "Ctrl+Z in a weight undoes the change that was entered" {
  tab = open_study(Example.ringing_tower.study())
  enter(tab, "Weight of bell 2", "500")
  expect weights(tab)[1] == "3.71 t"
  tab.press("ctrl+z")
  expect tab.value("Weight of bell 2") == "1960" and weights(tab)[1..] == ["5.17 t", "402.52 t"]
}

test "Ctrl+Z in a repair's name undoes the change that was entered" {
  tab = open_tab("/")
  tab.click(role(:tab, "Buttress"))
  enter(tab, "Name of this repair", "Prop")
  tab.press("ctrl+z")
  expect tab.value("Name of this repair") == "Buttress" and tab.texts(role(:tab))[2] == "Buttress"
}

test "Ctrl+Z takes back the typing first, and a figure that's undone can be entered again" {
  tab = open_study(Example.ringing_tower.study())
  enter(tab, "Depth", "5")
  tab.press("7")
  tab.press("ctrl+z")
  expect (tab.value("Depth"), verdict(tab)) == ("5", "Every joint stays closed")
  tab.press("ctrl+z")
  expect (tab.value("Depth"), verdict(tab)) == ("3", "5 joints would start to open")
  expect tab.is_focused("Depth")
  enter(tab, "Depth", "5")
  expect (tab.value("Depth"), verdict(tab)) == ("5", "Every joint stays closed")
}

test "Ctrl+Z goes on working once it has undone the repair whose field it was pressed in" {
  tab = open_study(Example.ringing_tower.study())
  enter(tab, "Depth", "5")
  tab.click("New repair")
  enter(tab, each("Name of this repair", "Weight of bell 1"), "600")
  for _ in 0..3 { tab.press("ctrl+z") }
  expect tab.count(role(:tab)) == 3 and tab.is_disabled("Undo")
  expect (tab.value("Depth"), verdict(tab)) == ("3", "5 joints would start to open")
}

test "Ctrl+Z in a dialog changes neither a field behind it nor the study" {
  tab = open_study(Example.ringing_tower.study())
  enter(tab, "Depth", "5")
  tab.click("Keys")
  tab.press("ctrl+z")
  tab.press("escape")
  expect (tab.value("Depth"), verdict(tab)) == ("5", "Every joint stays closed")
}

table Control | label: Str            | is_typed_in: Bool {
  depth       | "Depth"               | true
  weight      | "Weight of bell 1"    | true
  title       | "Name of this repair" | true
  way         | "Ringing of bell 1"   | false
  lean        | "Lean"                | false
}

fn saved(tab: BrowserTab) -> Study {
  json.decode<Study>(tab.stored(:local, "study") else panic("a study was stored"))
}

fn expect_to_show(tab: BrowserTab, study: Study) {
  tower = study.tower()
  bell = tower.at(tower.hooks()[0]).bell else panic("a hook has a bell")
  name = study.designs[study.shown].name
  expect Control.all.map(control => tab.value(control.label))
    == ["{study.depth}", "{bell.weight}", name, bell.way.name, "{study.conditions.lean}"]

  words = headline(findings_for(joints_in(tower, depth: study.depth), study.conditions))
  expect verdict(tab) == words and tab.texts(css(".chosen :is(h3, .outcome)")) == [name, words]
  expect saved(tab) == study
}

type Step = enter | leave | nudge | take_back | undo | retype_and_undo | redo | browser_redo

test "in any control, the keys undo and redo the study, and the page always shows that study" {
  set_time_limit(120s)
  var rng = random.new(each(1..=4))
  var study = Study { ..Example.twin_gable.study(), shown: 1 }
  tab = open_study(study)
  var past = List<Study>(), future = List<Study>(), was_sliding = false
  var control = Control.depth
  for _ in 0..40 {
    if rng.below(3) == 0 { control = Control.all[rng.below(Control.all.size)] }
    field = control.label

    // Some of these are refused, or are tidied as they're entered.
    typed = ["2", "07", "12", "600", "9000", "0.5", ""][rng.below(7)]
    step = Step.all[rng.below(Step.all.size)]
    tab.focus(field)
    match step {
      :enter | :leave if control.is_typed_in => {
        tab.type(field, typed)
        tab.press(if step == :enter { "enter" } else { "tab" })
      }
      :enter | :leave | :nudge => tab.press(["up", "down"][rng.below(2)])
      :take_back => if control.is_typed_in {
        tab.type(field, "{tab.value(field)}1")
        tab.press("ctrl+z")
      }
      :undo => tab.press("ctrl+z")
      :retype_and_undo => {
        if control.is_typed_in { tab.type(field, tab.value(field)) }
        tab.press("ctrl+z")
      }
      :redo => tab.press("ctrl+shift+z")
      :browser_redo => tab.press("ctrl+y")
    }

    match step {
      :enter | :leave | :nudge => if saved(tab) != study {
        // A run of changes by one slider is one step.
        if control != :lean or not was_sliding { past.push(study) }
        (study, future, was_sliding) = (saved(tab), [], control == :lean)
      }
      :undo | :retype_and_undo => {
        was_sliding = false
        if past.pop() is some(earlier) { future.push(replace(edit study, earlier)) }
      }
      :redo => {
        was_sliding = false
        if future.pop() is some(later) { past.push(replace(edit study, later)) }
      }
      :take_back | :browser_redo => {}
    }

    expect_to_show(tab, study)
  }
}
