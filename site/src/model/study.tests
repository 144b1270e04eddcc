import ./tower { Bell, BellWeight, Way, pictured }
import ./work { changed_spots }

fn with_a_repair(found: Str, repair: Str) -> Study {
  var study = Study.of(pictured([found]), Conditions {})
  study.add_repair()
  study.repaint(pictured([repair]))
  study
}

test "a repair is painted over the tower as found, and leaves it alone" {
  study = with_a_repair("~~~", "~#~#")
  expect study.found() == pictured(["~~~"])
  expect changed_spots(study.found(), study.tower()).map(spot => Int(spot.column)) == [1, 3]
}

test "a change to the tower as found shows through, except where it's repaired" {
  var study = Study { ..with_a_repair("~~~", "~#~#"), shown: 0 }
  var found = pictured(["oo."])
  found.courses[0][1].bell = Bell { weight: 1500 }
  study.repaint(found)

  var expected = pictured(["o#.#"])
  expected.courses[0][1].bell = Bell { weight: 1500 }
  expect study.designs[1].tower == expected
}

test "a repaired cell stays repaired once the tower as found has matched it" {
  var study = Study { ..with_a_repair("~", "#"), shown: 0 }
  before = study
  study.repaint(pictured(["#"]))
  study.repaint(pictured(["o"]))
  expect study.designs[1].tower == pictured(["#"])
  study.repaint(pictured(["~"]))
  expect study == before
}

test "a repair's cell follows the tower as found again once it's painted back" {
  var study = Study { ..with_a_repair("~~", "##"), shown: 0 }
  study.repaint(pictured(["##"]))
  study.shown = 1
  study.repaint(pictured(["o#"]))
  study.repaint(pictured(["##"]))
  study.shown = 0
  study.repaint(pictured(["~~"]))
  expect study.designs[1].tower == pictured(["~#"])
}

test "a bell that a repair has taken down stays down" {
  var found = pictured(["##"])
  found.courses[0][0].bell = Bell { weight: 1500 }
  var study = Study.of(found, Conditions {})
  study.add_repair()
  study.repaint(pictured(["##"]))
  study.shown = 0
  found.courses[0][0].material = :rubble
  study.repaint(found)
  expect study.designs[1].tower == pictured(["o#"])
}

test "a new repair starts from the tower as found, with the first free name" {
  var study = with_a_repair("~", "#")
  study.add_repair()
  expect study.tower() == study.found()
  study.shown = 1
  study.remove_repair()
  study.add_repair()
  expect study.designs.map(design => "{design.name}") == ["As found", "Repair 2", "Repair 1"]
}

test "a study that was saved with no matched cells still opens, and keeps its repairs" {
  saved = `{"designs":[{"name":"As found","tower":{"picture":["~~"],"bells":[]}},`
    + `{"name":"Repair 1","tower":{"picture":["#~"],"bells":[]}}],"shown":0,"conditions":{}}`
  var study = json.decode<Study>(saved)
  expect study == Study { ..with_a_repair("~~", "#~"), shown: 0 }
  study.repaint(pictured(["##"]))
  study = json.decode<Study>(json.encode(study))
  study.repaint(pictured(["oo"]))
  expect study.designs[1].tower == pictured(["#o"])
}

fn stone_with(bell: Bell?) -> Tower {
  var tower = pictured(["#"])
  tower.courses[0][0].bell = bell
  tower
}

// The repair's bell after each correction to the tower as found, with the study saved in between.
fn bells_after(found: Bell?, repaired: Bell?, corrections: [Bell?]) -> List<Bell?> {
  var study = Study.of(stone_with(found), Conditions {})
  study.add_repair()
  study.repaint(stone_with(repaired))
  study.shown = 0
  var bells = List<Bell?>()
  for bell in corrections {
    study.repaint(stone_with(bell))
    study = json.decode<Study>(json.encode(study))
    bells.push(study.designs[1].tower.courses[0][0].bell)
  }

  bells
}

fn fixed(weight: BellWeight) -> Bell? { Bell { weight } }
fn swung(weight: BellWeight) -> Bell? { Bell { weight, way: :swung } }
fn full_circle(weight: BellWeight) -> Bell? { Bell { weight, way: :full_circle } }

test "a repair that changed only the way follows the weight, and has its way when a bell returns" {
  expect bells_after(full_circle(1000), swung(1000), [
    full_circle(1234), swung(900), none, none, fixed(500), full_circle(500),
  ]) == [swung(1234), swung(900), none, none, swung(500), swung(500)]
}

test "a repair that changed only the weight follows the way, and goes on ringing without one" {
  expect bells_after(full_circle(1000), full_circle(600), [
    none, fixed(500), swung(600), none, fixed(1000),
  ]) == [full_circle(600), fixed(600), swung(600), full_circle(600), fixed(600)]
}

test "a bell that a repair adds is wholly its own" {
  expect bells_after(none, fixed(500), [fixed(500), full_circle(700), none])
    == List.filled(3, fixed(500))
}

type Choices = List<(u8, Way)> where it.size <= 5

test "no corrections to a bell as found leave a trace once it's put back" (choices: Choices) {
  towers = choices.map(((kind, way)) => {
    stone_with(if kind % 3 == 0 { none } else { Bell { weight: 500 * Int(kind % 3), way } })
  })

  [found, repaired, ..] = towers else return
  var study = Study.of(found, Conditions {})
  study.add_repair()
  study.repaint(repaired)
  study.shown = 0
  before = study
  for tower in towers[2..] + [found] { study.repaint(tower) }
  expect study == before
}
