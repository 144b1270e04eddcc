// These try Undo and Redo: what counts as a step, and Ctrl+Z in the fields, where the browser has
// an Undo of its own. shared_undo.tests tries them with two tabs.
import json
import random
import test_tabs { BrowserTab, css, open_tab, role }
import ./app
import ./examples/examples { Example }
import ./model/conditions { Conditions }
import ./model/findings { findings_for }
import ./model/study { Study }
import ./model/survey { joints_in }
import ./model/tower { Bell, pictured }
import ./steps {
  at_the_drawing, card, design_names, enter, open_bell_pier, open_study, press_all, set_all_bells,
  verdict, weights,
}
import ./wording/sentences { headline }

with test_tabs

test "a run of changes to one slider is one step to undo" {
  tab = open_tab("/")
  tab.type("Lean", "60")
  tab.type("Lean", "50")
  tab.type("Wind", "0")
  tab.click("Undo")
  expect tab.value("Lean") == "50" and tab.value("Wind") == "100"
  tab.click("Undo")
  expect tab.value("Lean") == "70" and tab.is_disabled("Undo")
}

test "each change of a weight or the depth is one step to undo" {
  tab = open_bell_pier(Bell { weight: 1000 })
  for (field, typed) in [
    ("Depth", "2"), ("Depth", "3"), ("Weight of bell 1", "700"), ("Weight of bell 1", "800"),
  ] {
    enter(tab, field, typed)
  }

  for load in ["108.80 t", "108.70 t", "109.00 t", "73.00 t"] {
    expect weights(tab)[2] == load
    tab.click("Undo")
  }

  expect tab.is_disabled("Undo")
    and (tab.value("Depth"), tab.value("Weight of bell 1")) == ("1", "1000")
}

test "one way is set for all of a design's bells, as one step, and leaves the other designs" {
  tab = open_tab("/")
  tab.click(role(:tab, "Buttress"))
  tab.type("Ringing of bell 2", "Full circle")
  expect tab.count(css(`[aria-label="Ring all bells"] [aria-pressed=true]`)) == 0
  set_all_bells(tab, "Swung")
  set_all_bells(tab, "Swung")
  expect tab.count(css("#drawing .swung")) == 2 and tab.count(css(".design .swung")) == 2
  expect card(tab, 3).last() == "4.25 m³ built, 0.25 m³ replaced, 2 bells rehung"
  tab.click("Undo")
  expect (tab.value("Ringing of bell 1"), tab.value("Ringing of bell 2"))
    == ("fixed", "full_circle")
  tab.click("Undo")
  expect tab.is_disabled("Undo") and tab.count(css("#drawing .fixed")) == 2
}

test "Undo keeps the last 200 steps" {
  set_time_limit(300s)
  var tower = pictured(["#"])
  tower.courses[0][0].bell = Bell { weight: 1000 }
  tab = open_study(Study.of(tower, Conditions {}))
  tab.focus("Weight of bell 1")
  for _ in 0..205 { tab.press("up") }
  expect tab.value("Weight of bell 1") == "1205"
  for _ in 0..200 { tab.click("Undo") }
  expect tab.is_disabled("Undo") and tab.value("Weight of bell 1") == "1005"
}

test "a deleted repair comes back with Undo" {
  tab = open_tab("/")
  expect tab.count("Delete this repair") == 0
  tab.click(role(:tab, "Buttress"))
  tab.click("Delete this repair")
  expect design_names(tab) == ["As found", "New stone", "Spire off"]
  expect tab.count("Delete this repair") == 0
  tab.click("Undo")
  expect design_names(tab) == ["As found", "New stone", "Buttress", "Spire off"]
}

test "Escape or Undo abandons a stroke, and leaves the steps before it" {
  tab = at_the_drawing([])
  press_all(tab, "1 space space space up up")
  expect weights(tab)[2] == "1.80 t"
  tab.press(each("escape", "ctrl+z"))
  press_all(tab, "up")
  expect weights(tab)[2] == "0.60 t"
}

test "Redo doesn't throw away a stroke that's still open" {
  tab = at_the_drawing([])
  press_all(tab, "1 space up up ctrl+shift+z")
  expect weights(tab) == ["1.80 t", "0.00 t", "1.80 t"]
}

test "Ctrl+Z in the depth undoes the change that was entered" {
  tab = open_study(Example.ringing_tower.study())
  enter(tab, "Depth", "5")
  tab.press("ctrl+z")
  expect (tab.value("Depth"), verdict(tab)) == ("3", "5 joints would start to open")

  match each("reload", "button", "keys") {
    "reload" => {
      tab.reload()
      expect (tab.value("Depth"), verdict(tab)) == ("3", "5 joints would start to open")
      return
    }
    "button" => tab.click("Redo")
    else => tab.press("ctrl+shift+z")
  }

  expect (tab.value("Depth"), verdict(tab)) == ("5", "Every joint stays closed")
}

test "Ctrl+Z in a weight undoes the change that was entered" {
  tab = open_study(Example.ringing_tower.study())
  enter(tab, "Weight of bell 2", "500")
  expect weights(tab)[1] == "3.71 t"
  tab.press("ctrl+z")
  expect tab.value("Weight of bell 2") == "1960" and weights(tab)[1..] == ["5.17 t", "402.52 t"]
}

test "Ctrl+Z in a repair's name undoes the change that was entered" {
  tab = open_tab("/")
  tab.click(role(:tab, "Buttress"))
  enter(tab, "Name of this repair", "Prop")
  tab.press("ctrl+z")
  expect tab.value("Name of this repair") == "Buttress" and tab.texts(role(:tab))[2] == "Buttress"
}

test "Ctrl+Z takes back the typing first, and a figure that's undone can be entered again" {
  tab = open_study(Example.ringing_tower.study())
  enter(tab, "Depth", "5")
  tab.press("7")
  tab.press("ctrl+z")
  expect (tab.value("Depth"), verdict(tab)) == ("5", "Every joint stays closed")
  tab.press("ctrl+z")
  expect (tab.value("Depth"), verdict(tab)) == ("3", "5 joints would start to open")
  expect tab.is_focused("Depth")
  enter(tab, "Depth", "5")
  expect (tab.value("Depth"), verdict(tab)) == ("5", "Every joint stays closed")
}

test "Ctrl+Z goes on working once it has undone the repair whose field it was pressed in" {
  tab = open_study(Example.ringing_tower.study())
  enter(tab, "Depth", "5")
  tab.click("New repair")
  enter(tab, each("Name of this repair", "Weight of bell 1"), "600")
  for _ in 0..3 { tab.press("ctrl+z") }
  expect tab.count(role(:tab)) == 3 and tab.is_disabled("Undo")
  expect (tab.value("Depth"), verdict(tab)) == ("3", "5 joints would start to open")
}

test "Ctrl+Z in a dialog changes neither a field behind it nor the study" {
  tab = open_study(Example.ringing_tower.study())
  enter(tab, "Depth", "5")
  tab.click("Keys")
  tab.press("ctrl+z")
  tab.press("escape")
  expect (tab.value("Depth"), verdict(tab)) == ("5", "Every joint stays closed")
}

table Control | label: Str            | is_typed_in: Bool {
  depth       | "Depth"               | true
  weight      | "Weight of bell 1"    | true
  title       | "Name of this repair" | true
  way         | "Ringing of bell 1"   | false
  lean        | "Lean"                | false
}

fn saved(tab: BrowserTab) -> Study {
  json.decode<Study>(tab.stored(:local, "study") else panic("a study was stored"))
}

fn expect_to_show(tab: BrowserTab, study: Study) {
  tower = study.tower()
  bell = tower.at(tower.hooks()[0]).bell else panic("a hook has a bell")
  name = study.designs[study.shown].name
  expect Control.all.map(control => tab.value(control.label))
    == ["{study.depth}", "{bell.weight}", name, bell.way.name, "{study.conditions.lean}"]

  words = headline(findings_for(joints_in(tower, depth: study.depth), study.conditions))
  expect verdict(tab) == words and tab.texts(css(".chosen :is(h3, .outcome)")) == [name, words]
  expect saved(tab) == study
}

type Step = enter | leave | nudge | take_back | undo | retype_and_undo | redo | browser_redo

test "in any control, the keys undo and redo the study, and the page always shows that study" {
  set_time_limit(120s)
  var rng = random.new(each(1..=4))
  var study = Study { ..Example.twin_gable.study(), shown: 1 }
  tab = open_study(study)
  var past = List<Study>(), future = List<Study>(), was_sliding = false
  var control = Control.depth
  for _ in 0..40 {
    if rng.below(3) == 0 { control = Control.all[rng.below(Control.all.size)] }
    field = control.label

    // Some of these are refused, or are tidied as they're entered.
    typed = ["2", "07", "12", "600", "9000", "0.5", ""][rng.below(7)]
    step = Step.all[rng.below(Step.all.size)]
    tab.focus(field)
    match step {
      :enter | :leave if control.is_typed_in => {
        tab.type(field, typed)
        tab.press(if step == :enter { "enter" } else { "tab" })
      }
      :enter | :leave | :nudge => tab.press(["up", "down"][rng.below(2)])
      :take_back => if control.is_typed_in {
        tab.type(field, "{tab.value(field)}1")
        tab.press("ctrl+z")
      }
      :undo => tab.press("ctrl+z")
      :retype_and_undo => {
        if control.is_typed_in { tab.type(field, tab.value(field)) }
        tab.press("ctrl+z")
      }
      :redo => tab.press("ctrl+shift+z")
      :browser_redo => tab.press("ctrl+y")
    }

    match step {
      :enter | :leave | :nudge => if saved(tab) != study {
        // A run of changes by one slider is one step.
        if control != :lean or not was_sliding { past.push(study) }
        (study, future, was_sliding) = (saved(tab), [], control == :lean)
      }
      :undo | :retype_and_undo => {
        was_sliding = false
        if past.pop() is some(earlier) { future.push(replace(edit study, earlier)) }
      }
      :redo => {
        was_sliding = false
        if future.pop() is some(later) { past.push(replace(edit study, later)) }
      }
      :take_back | :browser_redo => {}
    }

    expect_to_show(tab, study)
  }
}
