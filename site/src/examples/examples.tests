import ../model/bed { State }
import ../model/bridges { bridging_spots }
import ../model/findings { findings_for }
import ../model/hanging { with_every_way }
import ../model/overhangs { overhanging_spots }
import ../model/survey { joints_in, survey }
import ../model/work { Work, work_for }

test "no design in any example has anything loose" {
  for design in Example.all.flat_map(example => example.study().designs) {
    expect survey(design.tower, 1) is not :loose(_)
  }
}

test "no design in any example has a cell that overhangs" {
  for design in Example.all.flat_map(example => example.study().designs) {
    expect overhanging_spots(design.tower) == []
  }
}

test "only the campanile bridges a gap, with the rubble over its two windows" {
  windows: List<Spot> = [Spot { level: 20, column: 13 }, Spot { level: 34, column: 13 }]
  for example in Example.all {
    for design in example.study().designs {
      expect bridging_spots(design.tower) == if example == :campanile { windows } else { [] }
    }
  }
}

fn worst_states(study: Study) -> List<State> {
  study.designs.map(
    design => findings_for(joints_in(design.tower, depth: study.depth), study.conditions)
      .worst().state
  )
}

test "each example shows what its note says" {
  expect worst_states(st_aldhelm()) == [:opening, :closed, :closed, :opening]
  expect worst_states(twin_gable()) == [:outside, :closed, :opening]
  expect worst_states(campanile()) == [:opening, :opening, :closed]
  var calm = campanile()
  calm.conditions.wind = 0
  expect worst_states(calm)[0] == :closed
}

test "the ring of four opens only because it rings, and either bells or masonry can cure it" {
  study = ringing_tower()
  found = study.found()
  expect study.depth == 3
    and Set.of(found.hooks().map(hook => found.at(hook).bell?.weight)).size == 4

  troubles = (study.designs.map(design => design.tower) + [with_every_way(found, :fixed)]).map(
    tower => {
      findings_for(joints_in(tower, depth: study.depth), study.conditions).worst().trouble()
    }
  )

  expect troubles == [:opening, :sound, :sound, :sound]
  expect work_for(found, study.designs[1].tower) == Work { bells_rehung: 4 }
  expect work_for(found, study.designs[2].tower) == Work { added: 34 }
}
