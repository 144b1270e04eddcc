// Takes a painted tower apart into its joints. This is the only way to get a Joint, so nothing can
// be said about a tower that has loose stone.
import ./bearing { Bearing, contact_at, contacts_between, ground }
import ./bed { Bed, Position, State, falls_between }
import ./conditions { Conditions }
import ./footing { is_grounded, is_loose, is_standing, loose_spots }
import ./loads {
  Total, course_is_in_range, is_load_above, loads_above, total_above, tower_is_in_range,
  weight_above, weight_of_course,
}
import ./parts {
  Part, are_parts_of, are_separate, extended_down, is_true_to, listings, parts_are_in_range,
  total_of,
}
import ./pieces { Piece, is_bed_of_piece, is_under_a_piece, stands_apart }
import ./support { is_unbroken }
import ./tower { Column, Course, Depth, Level, Spot, Tower, column_count, level_count }

part proofs/survey

pub type Survey = empty | loose(List<Spot>) | standing(List<Joint>)

// There are no joints, and so no results, unless there's a tower with nothing loose.
pub fn Survey.joints(self) -> List<Joint>? {
  if self is :standing(joints) { joints } else { none }
}

// The joint under one course. `whole` has all that's above it. `parts` has the same masonry as the
// pieces that stand by themselves, from left to right, of which there's usually one.
pub type Joint { pub readonly whole: Bed, pub readonly parts: List<Bed> }
  // No piece is lost, since together they carry the whole load.
  claim @parts.size > 0 and total_on(@parts) == @whole.load.total()

  // Each of the joint's contacts is under just one piece.
  claim every column, material in @whole.bearing.contacts {
    beds_at(@parts, column) == Int(material != :opening)
  }

pub spec fn beds_at(beds: [Bed], column: Column) -> Int {
  beds.count(bed => bed.bearing.contacts[column] != :opening)
}

pub spec fn total_on(beds: [Bed]) -> Total {
  Total {
    weight: beds.sum(bed => bed.load.weight),
    across: beds.sum(bed => bed.load.across),
    up: beds.sum(bed => bed.load.up),
    push: beds.sum(bed => bed.load.push),
    push_up: beds.sum(bed => bed.load.push_up),
  }
}

pub fn Joint.level(self) -> Level { @whole.level }

// A joint is as bad as its worst part. The core of the whole isn't asked about, since pieces that
// aren't joined don't share one.
pub fn Joint.state_in(self, conditions: Conditions, position: Position) -> State {
  spec bearing = @whole.bearing
  claim never panics
  claim if not falls_between(
    @whole,
    conditions,
    position,
    bearing.first * 500,
    bearing.last * 500 + 500,
  ) {
    result == :outside
  }

  claim (result == :outside)
    == (@whole.state_in(conditions, position) == :outside
      or any part in @parts { part.state_in(conditions, position) == :outside })
  claim (result == :closed)
    == (@whole.state_in(conditions, position) != :outside
      and every part in @parts { part.state_in(conditions, position) == :closed })

  if @whole.state_in(conditions, position) == :outside { return :outside }
  if @parts.any(part => part.state_in(conditions, position) == :outside) { return :outside }
  if @parts.all(part => part.state_in(conditions, position) == :closed) {
    :closed
  } else {
    :opening
  }
}

// The worst state of the three positions.
pub fn Joint.state(self, conditions: Conditions) -> State {
  spec left = @whole.bearing.first * 500
  spec right = @whole.bearing.last * 500 + 500
  claim never panics
  claim every position: Position {
    if not falls_between(@whole, conditions, position, left, right) { result == :outside }
  }

  claim (result == :outside)
    == (@whole.state(conditions) == :outside
      or any part in @parts { part.state(conditions) == :outside })
  claim (result == :closed)
    == (@whole.state(conditions) != :outside
      and every part in @parts { part.state(conditions) == :closed })

  claim (result == :outside)
    == any position: Position { @state_in(conditions, position) == :outside }
  claim (result == :closed)
    == every position: Position { @state_in(conditions, position) == :closed }

  proof worst_piece_is_worst_position(self, conditions)
  if @whole.state(conditions) == :outside { return :outside }
  var worst = State.closed
  for done, part in @parts {
    invariant every earlier in @parts[..done] { earlier.state(conditions) != :outside }
    invariant worst != :outside
      and (worst == :closed)
        == every earlier in @parts[..done] { earlier.state(conditions) == :closed }

    state = part.state(conditions)
    if state == :outside { return :outside }
    if state == :opening { worst = :opening }
  }

  worst
}

pub fn Joint.is_rung(self) -> Bool { @whole.is_rung() or @parts.any(part => part.is_rung()) }

// The bed carries all that's above its level, and bears wherever masonry meets masonry or ground.
pub spec fn is_bed_of(tower: Tower, depth: Depth, level: Int, bed: Bed) -> Bool {
  bed.level == level
    and bed.depth == depth
    and is_load_above(tower, depth, level, bed.load)
    and every column in 0..column_count {
      is_under = level == 0 or tower.courses[level - 1][column].is_masonry()
      is_over = tower.courses[level][column].is_masonry()
      (bed.bearing.contacts[column] != :opening) == (is_under and is_over)
        and bed.bearing.contacts[column] == contact_at(tower, bed.level, column)
    }
}

pub fn survey(tower: Tower, depth: Depth) -> Survey {
  claim never panics
  claim terminates

  // Loose stone is reported, all of it, in place of any result.
  claim (result is :loose(_)) == any spot: Spot { is_loose(tower, spot) }
  claim if result is :loose(spots) {
    every spot: Spot { spots.has(spot) == is_loose(tower, spot) }
  }

  // The load at the base is the weight of every cell and bell.
  claim if result is :standing(joints) {
    joints.size > 0 and joints[0].whole.load.weight == weight_above(tower, depth, 0)
  }

  // Each course of masonry has a joint under it, with its own load and bearing.
  claim if result is :standing(joints) {
    every level, joint in joints {
      is_bed_of(tower, depth, level, joint.whole) and joint.whole.courses == joints.size - level
    }
  }

  // Each of a joint's parts has the load and the bearing of one whole piece. Since every contact is
  // under just one part, no piece is left out or listed twice.
  claim if result is :standing(joints) {
    every joint in joints {
      every part in joint.parts { is_under_a_piece(tower, depth, joint.whole.level, part) }
    }
  }

  claim every spot: Spot {
    if tower.at(spot).is_masonry() {
      result is :loose(_) or (result is :standing(joints) and spot.level < joints.size)
    }
  }

  loose = loose_spots(tower)
  if not loose.is_empty() { return :loose(loose) }
  top = tower.courses.find_last_where(course => has_masonry(course)) else return :empty
  :standing(joints_of(tower, depth, top + 1))
}

fn has_masonry(course: Course) -> Bool { course.any(cell => cell.is_masonry()) }

fn joints_of(tower: Tower, depth: Depth, height: Int) -> List<Joint> {
  require 0 < height <= level_count
  proved require is_standing(tower) and has_masonry(tower.courses[height - 1])
  claim result.size == height
  claim every level, joint in result {
    is_bed_of(tower, depth, level, joint.whole) and joint.whole.courses == height - level
  }

  claim every joint in result {
    every part in joint.parts { is_under_a_piece(tower, depth, joint.whole.level, part) }
  }

  loads = loads_above(tower, depth)
  parts = parts_on_each_joint(tower, depth)
  var joints = List<Joint>()
  for level in 0..height {
    proof joint_bears(tower, depth, level, height, parts[level])
    contacts = contacts_between(tower.courses[level], course_under(tower, level))
    bearing = Bearing.on(contacts) else panic("a course with no bearing is loose")
    whole = Bed { level, courses: height - level, depth, load: loads[level], bearing }
    joints.push(Joint { whole, parts: parts[level] })
  }

  joints
}

fn parts_on_each_joint(tower: Tower, depth: Depth) -> List<List<Bed>> {
  proved require is_standing(tower)
  claim result.size == level_count
  claim every level, beds in result { are_beds_of(tower, depth, level, beds) }

  var beds = List.filled(level_count, List<Bed>())
  var parts = List<Part>()
  for level in reverse 0..level_count {
    // The parts are the separate pieces of all the courses done so far.
    invariant are_parts_of(tower, depth, level, parts) and are_separate(tower, level, parts)

    parts = extended_down(parts, tower, depth, level)
    beds[level] = beds_for(parts, tower, depth, level)
  }

  beds
}

fn beds_for(parts: [Part], tower: Tower, depth: Depth, level: Level) -> List<Bed> {
  proved require is_standing(tower)
    and are_parts_of(tower, depth, level, parts)
    and are_separate(tower, level, parts)
  claim are_beds_of(tower, depth, level, result)

  proof parts_are_in_range(tower, depth, level, parts)
  var beds = parts.map(part => bed_for(part, tower, depth, level))
  proof parts_make_beds(tower, depth, level, parts, beds)
  beds.sort_by(bed => bed.bearing.first)
  beds
}

fn bed_for(part: Part, tower: Tower, depth: Depth, level: Level) -> Bed {
  proved require is_standing(tower)
    and is_true_to(tower, depth, level, part)
    and stands_apart(tower, level, part.cells)
    and part.load.total().is_in_range()
  claim is_bed_for(tower, depth, level, part, result)

  proof part_bears(tower, depth, level, part)
  part.bed_on(course_under(tower, level), level, depth) else panic("the part is loose")
}

fn course_under(tower: Tower, level: Level) -> Course {
  if level == 0 { ground } else { tower.courses[level - 1] }
}
