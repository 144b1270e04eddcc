// Every tab shares the study, but each has its own Undo. These check that one can't erase another's
// work.
import test_tabs { css, open_tab, role }
import ./app
import ./model/conditions { Conditions }
import ./model/study { Study }
import ./model/tower { pictured }
import ./steps { enter, open_study, open_tower, start_from, weights }

with test_tabs

test "two tabs share the study, and neither can undo the other's work" {
  (first, second) = (open_tab("/"), open_tab("/"))
  first.type("Lean", "10")
  expect first.is_enabled("Undo") and second.value("Lean") == "10"
  second.click("New repair")
  expect first.is_disabled("Undo") and first.count(role(:tab)) == 5
}

test "another tab's change of depth clears Undo, which would erase it" {
  (first, second) = (open_tab("/"), open_tab("/"))
  first.type("Lean", "10")
  enter(second, "Depth", "2")
  expect first.is_disabled("Undo") and first.value("Depth") == "2"
}

test "looking at a repair in another tab leaves Undo able to bring a study back" {
  first = open_tower(["#"])
  start_from(first, "Slender campanile")
  first.click("Replace")
  open_tab("/").click(role(:tab, "Bell out"))
  expect first.is_enabled("Undo")
  first.click("Undo")
  expect weights(first)[2] == "0.60 t"
}

type Turn = slide | look | undo
type Turns = List<(Bool, Turn)> where it.size <= 6

test "a tab can undo just the changes that it has made since the other tab's last" (turns: Turns) {
  var study = Study.of(pictured(["#"]), Conditions {})
  study.add_repair()
  tabs = [open_study(study), open_tab("/")]

  // Each change is to the other slider from the last, so that it's a step of its own.
  var (owner, changes) = (0, 0)
  for turn, (is_second, step) in turns {
    (index, tab) = (Int(is_second), tabs[Int(is_second)])
    match step {
      :slide => {
        if index != owner { (owner, changes) = (index, 0) }
        tab.type(if changes % 2 == 0 { "Lean" } else { "Wind" }, "{turn + 1}")
        changes += 1
      }
      :look => tab.click(css("[role=tab][aria-selected=false]"))
      :undo => if index == owner and changes > 0 {
        tab.click("Undo")
        changes -= 1
      }
    }

    for at, other in tabs {
      expect other.is_enabled("Undo") == (at == owner and changes > 0)
    }
  }
}
