// Takes a painted tower apart into its joints. This is the only way to get a Joint, so nothing can
// be said about a tower that has loose stone.
import ./bearing { Bearing, contact_at, contacts_between, ground }
import ./bed { Bed, Position, State, falls_between }
import ./conditions { Conditions }
import ./footing { is_grounded, is_loose, is_standing, loose_spots }
import ./loads {
  Total, course_is_in_range, is_load_above, loads_above, total_above, tower_is_in_range,
  weight_above, weight_of_course,
}
import ./pieces {
  Piece, are_pieces_of, are_separate, extended_down, is_true_to, listings, pieces_are_in_range,
  total_of,
}
import ./piece_spec { Group, is_bed_of_piece, is_under_a_piece, stands_apart }
import ./support { is_unbroken }
import ./tower { Column, Course, Depth, Level, Spot, Tower, column_count, level_count }

part proofs/survey

pub type Survey = empty | loose(List<Spot>) | standing(List<Joint>)

// There are no joints, and so no results, unless there's a tower with nothing loose.
pub fn Survey.joints(self) -> List<Joint>? {
  if self is :standing(joints) { joints } else { none }
}

// The joint under one course. `whole` has all that's above it. `pieces` has a bed for each
// piece of that which stands by itself, from left to right. There's usually just one.
pub type Joint { pub readonly whole: Bed, pub readonly pieces: List<Bed> }
  // No piece is lost, since together they carry the whole load.
  claim @pieces.size > 0 and total_on(@pieces) == @whole.load.total()

  // Each of the joint's contacts is under just one piece.
  claim every column, material in @whole.bearing.contacts {
    beds_at(@pieces, column) == Int(material != :opening)
  }

pub spec fn beds_at(beds: [Bed], column: Column) -> Int {
  beds.count(bed => bed.bearing.contacts[column] != :opening)
}

pub spec fn total_on(beds: [Bed]) -> Total {
  Total {
    weight: beds.sum(bed => bed.load.weight),
    across: beds.sum(bed => bed.load.across),
    up: beds.sum(bed => bed.load.up),
    push: beds.sum(bed => bed.load.push),
    push_up: beds.sum(bed => bed.load.push_up),
  }
}

pub fn Joint.level(self) -> Level { @whole.level }

// A joint is as bad as its worst piece. The core of the whole isn't asked about, since pieces that
// aren't joined don't share one.
pub fn Joint.state_in(self, conditions: Conditions, position: Position) -> State {
  spec bearing = @whole.bearing
  claim never panics
  claim if not falls_between(
    @whole,
    conditions,
    position,
    bearing.first * 500,
    bearing.last * 500 + 500,
  ) {
    result == :outside
  }

  claim (result == :outside)
    == (@whole.state_in(conditions, position) == :outside
      or any piece in @pieces { piece.state_in(conditions, position) == :outside })
  claim (result == :closed)
    == (@whole.state_in(conditions, position) != :outside
      and every piece in @pieces { piece.state_in(conditions, position) == :closed })

  if @whole.state_in(conditions, position) == :outside { return :outside }
  if @pieces.any(piece => piece.state_in(conditions, position) == :outside) { return :outside }
  if @pieces.all(piece => piece.state_in(conditions, position) == :closed) {
    :closed
  } else {
    :opening
  }
}

// The worst state of the three positions.
pub fn Joint.state(self, conditions: Conditions) -> State {
  spec left = @whole.bearing.first * 500
  spec right = @whole.bearing.last * 500 + 500
  claim never panics
  claim every position: Position {
    if not falls_between(@whole, conditions, position, left, right) { result == :outside }
  }

  claim (result == :outside)
    == (@whole.state(conditions) == :outside
      or any piece in @pieces { piece.state(conditions) == :outside })
  claim (result == :closed)
    == (@whole.state(conditions) != :outside
      and every piece in @pieces { piece.state(conditions) == :closed })

  claim (result == :outside)
    == any position: Position { @state_in(conditions, position) == :outside }
  claim (result == :closed)
    == every position: Position { @state_in(conditions, position) == :closed }

  proof worst_piece_is_worst_position(self, conditions)
  if @whole.state(conditions) == :outside { return :outside }
  var worst = State.closed
  for done, piece in @pieces {
    invariant every earlier in @pieces[..done] { earlier.state(conditions) != :outside }
    invariant worst != :outside
      and (worst == :closed)
        == every earlier in @pieces[..done] { earlier.state(conditions) == :closed }

    state = piece.state(conditions)
    if state == :outside { return :outside }
    if state == :opening { worst = :opening }
  }

  worst
}

pub fn Joint.is_pushed_by_bells(self) -> Bool {
  @whole.is_pushed_by_bells() or @pieces.any(piece => piece.is_pushed_by_bells())
}

// The bed carries all that's above its level, and bears wherever masonry meets masonry or ground.
pub spec fn is_bed_of(tower: Tower, depth: Depth, level: Int, bed: Bed) -> Bool {
  bed.level == level
    and bed.depth == depth
    and is_load_above(tower, depth, level, bed.load)
    and every column in 0..column_count {
      is_under = level == 0 or tower.courses[level - 1][column].is_masonry()
      is_over = tower.courses[level][column].is_masonry()
      (bed.bearing.contacts[column] != :opening) == (is_under and is_over)
        and bed.bearing.contacts[column] == contact_at(tower, bed.level, column)
    }
}

pub fn survey(tower: Tower, depth: Depth) -> Survey {
  claim never panics
  claim terminates

  // Loose stone is reported, all of it, in place of any result.
  claim (result is :loose(_)) == any spot: Spot { is_loose(tower, spot) }
  claim if result is :loose(spots) {
    every spot: Spot { spots.has(spot) == is_loose(tower, spot) }
  }

  // The load at the base is the weight of every cell and bell.
  claim if result is :standing(joints) {
    joints.size > 0 and joints[0].whole.load.weight == weight_above(tower, depth, 0)
  }

  // Each course of masonry has a joint under it, with its own load and bearing.
  claim if result is :standing(joints) {
    every level, joint in joints {
      is_bed_of(tower, depth, level, joint.whole) and joint.whole.courses == joints.size - level
    }
  }

  // Each bed in `pieces` has the load and the bearing of one whole piece. Since every contact is
  // under just one of them, no piece is left out or listed twice.
  claim if result is :standing(joints) {
    every joint in joints {
      every piece in joint.pieces { is_under_a_piece(tower, depth, joint.whole.level, piece) }
    }
  }

  claim every spot: Spot {
    if tower.at(spot).is_masonry() {
      result is :loose(_) or (result is :standing(joints) and spot.level < joints.size)
    }
  }

  loose = loose_spots(tower)
  if not loose.is_empty() { return :loose(loose) }
  top = tower.courses.find_last_where(course => has_masonry(course)) else return :empty
  :standing(joints_of(tower, depth, top + 1))
}

fn has_masonry(course: Course) -> Bool { course.any(cell => cell.is_masonry()) }

fn joints_of(tower: Tower, depth: Depth, height: Int) -> List<Joint> {
  require 0 < height <= level_count
  proved require is_standing(tower) and has_masonry(tower.courses[height - 1])
  claim result.size == height
  claim every level, joint in result {
    is_bed_of(tower, depth, level, joint.whole) and joint.whole.courses == height - level
  }

  claim every joint in result {
    every piece in joint.pieces { is_under_a_piece(tower, depth, joint.whole.level, piece) }
  }

  loads = loads_above(tower, depth)
  pieces = pieces_on_each_joint(tower, depth)
  var joints = List<Joint>()
  for level in 0..height {
    proof joint_bears(tower, depth, level, height, pieces[level])
    contacts = contacts_between(tower.courses[level], course_under(tower, level))
    bearing = Bearing.on(contacts) else panic("a course with no bearing is loose")
    whole = Bed { level, courses: height - level, depth, load: loads[level], bearing }
    joints.push(Joint { whole, pieces: pieces[level] })
  }

  joints
}

fn pieces_on_each_joint(tower: Tower, depth: Depth) -> List<List<Bed>> {
  proved require is_standing(tower)
  claim result.size == level_count
  claim every level, beds in result { are_beds_of(tower, depth, level, beds) }

  var beds = List.filled(level_count, List<Bed>())
  var pieces = List<Piece>()
  for level in reverse 0..level_count {
    // These are the separate pieces of all the courses done so far.
    invariant are_pieces_of(tower, depth, level, pieces) and are_separate(tower, level, pieces)

    pieces = extended_down(pieces, tower, depth, level)
    beds[level] = beds_for(pieces, tower, depth, level)
  }

  beds
}

fn beds_for(pieces: [Piece], tower: Tower, depth: Depth, level: Level) -> List<Bed> {
  proved require is_standing(tower)
    and are_pieces_of(tower, depth, level, pieces)
    and are_separate(tower, level, pieces)
  claim are_beds_of(tower, depth, level, result)

  proof pieces_are_in_range(tower, depth, level, pieces)
  var beds = pieces.map(piece => bed_for(piece, tower, depth, level))
  proof pieces_make_beds(tower, depth, level, pieces, beds)
  beds.sort_by(bed => bed.bearing.first)
  beds
}

fn bed_for(piece: Piece, tower: Tower, depth: Depth, level: Level) -> Bed {
  proved require is_standing(tower)
    and is_true_to(tower, depth, level, piece)
    and stands_apart(tower, level, piece.cells)
    and piece.load.total().is_in_range()
  claim is_bed_for(tower, depth, level, piece, result)

  proof piece_bears(tower, depth, level, piece)
  piece.bed_on(course_under(tower, level), level, depth) else panic("the piece is loose")
}

fn course_under(tower: Tower, level: Level) -> Course {
  if level == 0 { ground } else { tower.courses[level - 1] }
}
