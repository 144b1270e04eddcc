// Proves that the moment on a bed, which is worked out from running totals, is what a sum over the
// courses or the cells above it gives. Nothing here runs.
import ./bed { Bed, Position }
import ./conditions { Conditions, Lean, Wind, push_of }
import ./loads {
  is_load_above, moment_across, moment_up, push_moment_up, push_of_cell, push_of_course,
  weight_above, weight_of_course,
}
import ./piece_spec { total_in, weight_in }
import ./tower { Depth, Spot, Tower, level_count }

// How far the middle of one course is above the joint under another.
spec fn height_over(level: Int, above: Int) -> Int { (above - level) * 500 + 250 }

// The moment of a course's weights, each of which the lean has carried sideways.
spec fn leaning_moment(tower: Tower, depth: Depth, level: Int, above: Int, lean: Int) -> Int {
  course = tower.courses.get(above) else return 0
  1000 * moment_across(course, depth)
    + lean * (weight_of_course(course, depth) * height_over(level, above))
}

// Which way the bells push.
spec fn side_of(position: Position) -> Int {
  match position {
    :rest => 0
    :right => 1
    :left => -1
  }
}

// The moment of the push of a course's bells, each of which acts at the middle of its cell.
spec fn ringing_moment(tower: Tower, level: Int, above: Int) -> Int {
  course = tower.courses.get(above) else return 0
  500 * (push_of_course(course) * height_over(level, above))
}

pub proof fn moment_totals_each_course(
  tower: Tower,
  depth: Depth,
  bed: Bed,
  conditions: Conditions,
  position: Position,
) {
  require is_load_above(tower, depth, bed.level, bed.load)
    and bed.depth == depth
    and bed.courses >= 0

  spec of_weights = range_list(bed.level, level_count)
    .sum(above => leaning_moment(tower, depth, bed.level, above, conditions.lean))
  spec of_ringing =
    range_list(bed.level, level_count).sum(above => ringing_moment(tower, bed.level, above))
  spec wind_heights = range_list(0, bed.courses).sum(above => height_over(0, above))
  claim if bed.moment(conditions, position) returns moment {
    moment
      == of_weights
        + 1000 * push_of(conditions.wind) * depth * wind_heights
        + side_of(position) * of_ringing
  }

  weights_add_up(tower, depth, bed.level, level_count, conditions.lean)
  heights_add_up(bed.courses)
  prove of_ringing == 500 * (bed.load.push_up - bed.load.push * bed.level * 500)
  prove bed.moment(conditions, :rest)
    == of_weights + 1000 * push_of(conditions.wind) * depth * wind_heights
}

// The moment of one cell and its bell, which the lean has carried sideways.
spec fn cell_moment(tower: Tower, depth: Depth, level: Int, spot: Spot, lean: Int) -> Int {
  weight_in(tower, depth, spot)
    * (1000 * (spot.column * 500 + 250) + lean * height_over(level, spot.level))
}

spec fn bell_moment(tower: Tower, level: Int, spot: Spot) -> Int {
  500 * (push_of_cell(tower.at(spot)) * height_over(level, spot.level))
}

// So too for a separate piece, which takes the full wind on each of its own courses, and the push
// of its own bells only.
pub proof fn moment_totals_each_cell(
  tower: Tower,
  depth: Depth,
  cells: [Spot],
  bed: Bed,
  conditions: Conditions,
  position: Position,
) {
  require bed.load.total() == total_in(tower, depth, cells) and bed.depth == depth

  spec of_weights = cells.sum(spot => cell_moment(tower, depth, bed.level, spot, conditions.lean))
  spec of_ringing = cells.sum(spot => bell_moment(tower, bed.level, spot))
  spec wind_heights = range_list(0, bed.courses).sum(above => height_over(0, above))
  claim bed.moment(conditions, position)
    == of_weights
      + 1000 * push_of(conditions.wind) * depth * wind_heights
      + side_of(position) * of_ringing

  cells_add_up(tower, depth, bed.level, cells, conditions.lean)
  heights_add_up(bed.courses)
}

proof fn cells_add_up(tower: Tower, depth: Depth, level: Int, cells: [Spot], lean: Int) {
  spec total = total_in(tower, depth, cells)
  claim cells.sum(spot => cell_moment(tower, depth, level, spot, lean))
    == 1000 * total.across + lean * (total.up - total.weight * level * 500)
  claim cells.sum(spot => bell_moment(tower, level, spot))
    == 500 * (total.push_up - total.push * level * 500)

  decreases cells.size

  if cells.size > 0 {
    cells_add_up(tower, depth, level, cells[..cells.size - 1], lean)
  }
}

proof fn weights_add_up(tower: Tower, depth: Depth, level: Int, top: Int, lean: Int) {
  require 0 <= level <= top <= level_count

  spec weight = tower.courses[level..top].sum(course => weight_of_course(course, depth))
  spec across = tower.courses[level..top].sum(course => moment_across(course, depth))
  spec up = range_list(level, top).sum(above => moment_up(tower, depth, above))
  claim range_list(level, top).sum(above => leaning_moment(tower, depth, level, above, lean))
    == 1000 * across + lean * (up - weight * level * 500)

  spec push = tower.courses[level..top].sum(course => push_of_course(course))
  spec push_up = range_list(level, top).sum(above => push_moment_up(tower, above))
  claim range_list(level, top).sum(above => ringing_moment(tower, level, above))
    == 500 * (push_up - push * level * 500)

  decreases top

  if top > level { weights_add_up(tower, depth, level, top - 1, lean) }
}

proof fn heights_add_up(courses: Int) {
  require courses >= 0
  claim range_list(0, courses).sum(above => height_over(0, above)) == courses * courses * 250
  decreases courses

  if courses > 0 { heights_add_up(courses - 1) }
}

// A stronger wind never draws the force towards itself, so it can't appear to right a tower that
// it's blowing over.
pub proof fn wind_only_pushes(
  bed: Bed,
  position: Position,
  lean: Lean,
  wind: Wind,
  stronger: Wind,
) {
  require wind <= stronger and bed.courses >= 0
  claim if bed.moment(Conditions { lean, wind }, position) returns before {
    if bed.moment(Conditions { lean, wind: stronger }, position) returns after { before <= after }
  }
}
