import ../model/bed { State }
import ../model/findings { findings_for }
import ../model/overhangs { overhanging_spots }
import ../model/survey { joints_in, survey }

test "no design in any example has anything loose" {
  for design in Example.all.flat_map(example => example.study().designs) {
    expect survey(design.tower, 1) is not :loose(_)
  }
}

test "no design in any example has a cell that overhangs" {
  for design in Example.all.flat_map(example => example.study().designs) {
    expect overhanging_spots(design.tower) == []
  }
}

fn worst_states(study: Study) -> List<State> {
  study.designs.map(
    design => findings_for(joints_in(design.tower, depth: study.depth), study.conditions)
      .worst().state
  )
}

test "each example shows what its note says" {
  expect worst_states(st_aldhelm()) == [:opening, :closed, :closed, :opening]
  expect worst_states(twin_gable()) == [:outside, :closed, :opening]
  expect worst_states(campanile()) == [:opening, :opening, :closed]
  var calm = campanile()
  calm.conditions.wind = 0
  expect worst_states(calm)[0] == :closed
}
