// Sets a load against its bearing, and says whether the joint between them stays closed.
import ./bearing { Bearing }
import ./conditions { Conditions, push_of }
import ./loads { Load, moment_limit, weight_limit }
import ./tower { Depth, Level, cell_size, level_count }

// These are in order, from the best to the worst.
pub table State | label: Str {
  closed        | "Closed"
  opening       | "Starts to open"
  outside       | "Force outside the stone"
}

// All bells swing together. These are in the order that settles a tie.
pub table Position | label: Str     | side: Int {
  rest             | "At rest"      | 0
  right            | "Pushed right" | 1
  left             | "Pushed left"  | -1
}

// Some masonry, a number of courses high, and what it sits on. Its limits keep its moments from
// overflowing.
pub data Bed { level: Level, courses: Int, depth: Depth, load: Load, bearing: Bearing }
  where 0 < courses <= level_count
    and 0 < load.weight <= weight_limit
    and -moment_limit <= load.across <= moment_limit
    and -moment_limit <= load.up <= moment_limit
    and 0 <= load.push <= weight_limit
    and 0 <= load.push_up <= moment_limit

// A lean is in thousandths, so moments are in kilograms times thousandths of a millimetre. Then
// nothing is rounded before it's compared.
const fine = 1000

// The moment of all the forces on the bed, about its end at the left edge of the grid.
pub fn Bed.moment(self, conditions: Conditions, position: Position) -> Int {
  claim never panics

  @moment_at_rest(conditions) + position.side * @ringing_moment()
}

fn Bed.moment_at_rest(self, conditions: Conditions) -> Int {
  fine * @load.across + @lean_moment(conditions) + @wind_moment(conditions)
}

// Each weight is carried sideways in proportion to its height above the bed.
fn Bed.lean_moment(self, conditions: Conditions) -> Int {
  conditions.lean * (@load.up - @load.weight * @level * cell_size)
}

// The wind pushes each course alike, so in all it acts half way up.
fn Bed.wind_moment(self, conditions: Conditions) -> Int {
  fine * @wind_force(conditions) * (@courses * cell_size / 2)
}

pub fn Bed.wind_force(self, conditions: Conditions) -> Int {
  push_of(conditions.wind) * @depth * @courses
}

// Each bell pushes at the middle of its cell. The push is in half kilograms.
fn Bed.ringing_moment(self) -> Int { fine / 2 * (@load.push_up - @load.push * @level * cell_size) }

// If not, the three positions are all the same, and only one has to be worked out.
pub fn Bed.is_pushed_by_bells(self) -> Bool { @ringing_moment() != 0 }

// Whether the combined force crosses the bed strictly between two places.
pub spec fn falls_between(
  bed: Bed,
  conditions: Conditions,
  position: Position,
  left: Int,
  right: Int,
) -> Bool {
  left * 1000 * bed.load.weight < bed.moment(conditions, position) < right * 1000 * bed.load.weight
}

pub spec fn falls_in_core(bed: Bed, conditions: Conditions, position: Position) -> Bool {
  (left, right) = (bed.bearing.core_left, bed.bearing.core_right)
  left * 1000 * bed.load.weight
    <= bed.moment(conditions, position)
    <= right * 1000 * bed.load.weight
}

// A force on the very edge counts as outside, since it would have no width of stone under it.
pub fn Bed.state_in(self, conditions: Conditions, position: Position) -> State {
  spec is_on_stone =
    falls_between(self, conditions, position, @bearing.first * 500, @bearing.last * 500 + 500)
  claim never panics
  claim (result == :outside) == not is_on_stone
  claim (result == :closed) == (is_on_stone and falls_in_core(self, conditions, position))

  moment = @moment(conditions, position)
  @state_between(moment, moment)
}

// The worst state of the three positions.
pub fn Bed.state(self, conditions: Conditions) -> State {
  claim never panics
  claim (result == :outside)
    == any position: Position { @state_in(conditions, position) == :outside }
  claim (result == :closed)
    == every position: Position { @state_in(conditions, position) == :closed }

  (at_rest, sweep) = (@moment_at_rest(conditions), @ringing_moment().abs())
  @state_between(at_rest - sweep, at_rest + sweep)
}

fn Bed.state_between(self, least: Int, most: Int) -> State {
  weight = fine * @load.weight
  if least <= @bearing.left() * weight or most >= @bearing.right() * weight {
    :outside
  } else if least < @bearing.core_left * weight or most > @bearing.core_right * weight {
    :opening
  } else {
    :closed
  }
}

// Where the combined force crosses the bed, in millimetres from the left edge of the grid.
pub fn Bed.force_at(self, conditions: Conditions, position: Position) -> F64 {
  @distance_for(@moment(conditions, position))
}

// How far the force is to the right of the bearing's centre, by what puts it there.
pub data Offset { shape: F64, lean: F64, wind: F64, ringing: F64 }

pub fn Offset.total(self) -> F64 { @shape + @lean + @wind + @ringing }

pub fn Bed.offset(self, conditions: Conditions, position: Position) -> Offset {
  Offset {
    shape: @distance_for(fine * @load.across) - F64(@bearing.centre),
    lean: @distance_for(@lean_moment(conditions)),
    wind: @distance_for(@wind_moment(conditions)),
    ringing: @distance_for(position.side * @ringing_moment()),
  }
}

fn Bed.distance_for(self, moment: Int) -> F64 { F64(moment) / F64(fine * @load.weight) }

// How far the force has gone from the centre towards the edge of the core. The joint opens past 1.
pub fn Bed.core_used(self, conditions: Conditions, position: Position) -> F64 {
  claim result >= 0.0

  offset = @force_at(conditions, position) - F64(@bearing.centre)
  edge = if offset < 0.0 { @bearing.core_left } else { @bearing.core_right }
  (offset / F64(edge - @bearing.centre)).abs()
}
