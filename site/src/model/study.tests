import ./tower { Bell, pictured }

fn with_a_repair(found: Str, repair: Str) -> Study {
  var study = Study.of(pictured([found]), Conditions {})
  study.add_repair()
  study.repaint(pictured([repair]))
  study
}

test "a repair is painted over the tower as found, and leaves it alone" {
  study = with_a_repair("~~~", "~#~#")
  expect study.found() == pictured(["~~~"])
  expect changed_spots(study.found(), study.tower()).map(spot => Int(spot.column)) == [1, 3]
}

test "a change to the tower as found shows through, except where it's repaired" {
  var study = Study { ..with_a_repair("~~~", "~#~#"), shown: 0 }
  var found = pictured(["oo."])
  found.courses[0][1].bell = Bell { weight: 1500 }
  study.repaint(found)

  var expected = pictured(["o#.#"])
  expected.courses[0][1].bell = Bell { weight: 1500 }
  expect study.designs[1].tower == expected
}

test "a repaired cell stays repaired once the tower as found has matched it" {
  var study = Study { ..with_a_repair("~", "#"), shown: 0 }
  before = study
  study.repaint(pictured(["#"]))
  study.repaint(pictured(["o"]))
  expect study.designs[1].tower == pictured(["#"])
  study.repaint(pictured(["~"]))
  expect study == before
}

test "a repair's cell follows the tower as found again once it's painted back" {
  var study = Study { ..with_a_repair("~~", "##"), shown: 0 }
  study.repaint(pictured(["##"]))
  study.shown = 1
  study.repaint(pictured(["o#"]))
  study.repaint(pictured(["##"]))
  study.shown = 0
  study.repaint(pictured(["~~"]))
  expect study.designs[1].tower == pictured(["~#"])
}

test "a bell that a repair has taken down stays down" {
  var found = pictured(["##"])
  found.courses[0][0].bell = Bell { weight: 1500 }
  var study = Study.of(found, Conditions {})
  study.add_repair()
  study.repaint(pictured(["##"]))
  study.shown = 0
  found.courses[0][0].material = :rubble
  study.repaint(found)
  expect study.designs[1].tower == pictured(["o#"])
}

test "a new repair starts from the tower as found, with the first free name" {
  var study = with_a_repair("~", "#")
  study.add_repair()
  expect study.tower() == study.found()
  study.shown = 1
  study.remove_repair()
  study.add_repair()
  expect study.designs.map(design => "{design.name}") == ["As found", "Repair 2", "Repair 1"]
}

test "a study that was saved with no matched cells still opens, and keeps its repairs" {
  saved = `{"designs":[{"name":"As found","tower":{"picture":["~~"],"bells":[]}},`
    + `{"name":"Repair 1","tower":{"picture":["#~"],"bells":[]}}],"shown":0,"conditions":{}}`
  var study = json.decode<Study>(saved)
  expect study == Study { ..with_a_repair("~~", "#~"), shown: 0 }
  study.repaint(pictured(["##"]))
  study = json.decode<Study>(json.encode(study))
  study.repaint(pictured(["oo"]))
  expect study.designs[1].tower == pictured(["#o"])
}
