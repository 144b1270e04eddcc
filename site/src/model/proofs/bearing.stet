// Proves that the core's limits are where the beam formula first leaves an end of the joint open.
part of bearing

// The section is that of the columns before `end`.
spec fn is_section_of(contacts: Contacts, end: Int, section: Section) -> Bool {
  0 <= end <= column_count
    and section.area == area_to(contacts, end)
    and section.moment == moment_to(contacts, end)
    and section.second_moment == second_moment_to(contacts, end)
}

spec fn area_to(contacts: Contacts, end: Int) -> Int {
  require 0 <= end <= column_count
  claim 0 <= result <= 10 * end

  if end == 0 { return 0 }
  area_to(contacts, end - 1) + contacts[end - 1].stiffness
}

spec fn moment_to(contacts: Contacts, end: Int) -> Int {
  require 0 <= end <= column_count
  claim 0 <= result <= 140_000 * end

  if end == 0 { return 0 }
  moment_to(contacts, end - 1) + contacts[end - 1].stiffness * (end * 500 - 250)
}

spec fn second_moment_to(contacts: Contacts, end: Int) -> Int {
  require 0 <= end <= column_count
  claim 0 <= result <= 30_000_000_000 * end

  if end == 0 { return 0 }
  middle = end * 500 - 250
  second_moment_to(contacts, end - 1)
    + contacts[end - 1].stiffness * (12 * middle * middle + 250_000)
}

// The squeeze, worked out from the section of the columns before `end`.
spec fn squeeze_to(contacts: Contacts, end: Int, force_at: Int, place: Int) -> Int {
  require 0 <= end <= column_count

  second_moment_to(contacts, end)
    - 12 * (force_at + place) * moment_to(contacts, end)
    + 12 * force_at * place * area_to(contacts, end)
}

proof fn squeeze_adds_up(contacts: Contacts, end: Int, force_at: Int, place: Int) {
  require 0 <= end <= column_count
  claim range_list(0, end).sum(column => squeeze_term(contacts, column, force_at, place))
    == squeeze_to(contacts, end, force_at, place)
  decreases end

  if end > 0 { squeeze_adds_up(contacts, end - 1, force_at, place) }
}

spec fn runs_between(contacts: Contacts, first: Int, last: Int) -> Bool {
  0 <= first <= last < column_count
    and contacts[first] != :opening
    and contacts[last] != :opening
    and every column, material in contacts { material == :opening or first <= column <= last }
}

// The centre is between the outermost contacts, and a force on one end would open the other.
proof fn contacts_are_within(contacts: Contacts, end: Int, first: Int, last: Int) {
  require 0 <= end <= column_count and runs_between(contacts, first, last)

  spec area = area_to(contacts, end)
  claim if end > first { area > 0 }
  claim (first * 500 + 250) * area <= moment_to(contacts, end) <= (last * 500 + 250) * area
  claim squeeze_to(contacts, end, first * 500, last * 500 + 500) <= -area

  decreases end

  if end > 0 {
    contacts_are_within(contacts, end - 1, first, last)
    if contacts[end - 1] != :opening {
      prove (end * 500 - 250 - first * 500) * (last * 500 + 500 - (end * 500 - 250)) >= 62_500
    }
  }
}

// Each contact's own width, and the last one's distance, keep the core from being a point.
proof fn contacts_are_spread(contacts: Contacts, end: Int, last: Int, place: Int) {
  require 0 <= end <= column_count and 0 <= last < column_count and contacts[last] != :opening

  spec arm = last * 500 + 250 - place
  claim squeeze_to(contacts, end, place, place)
    >= 250_000 * area_to(contacts, end) + (if end > last { 12 * arm * arm } else { 0 })

  decreases end

  if end > 0 { contacts_are_spread(contacts, end - 1, last, place) }
}

// The core's limits are the ratios that `Section.wedge_from` gives, rounded inwards.
proof fn wedges_bound_the_core(contacts: Contacts, section: Section, first: Int, last: Int) {
  require runs_between(contacts, first, last) and is_section_of(contacts, column_count, section)

  spec (left, right) = (first * 500, last * 500 + 500)
  spec (area, moment, second_moment) = (section.area, section.moment, section.second_moment)
  spec left_moment = 12 * right * moment - second_moment
  spec left_force = 12 * (right * area - moment)
  spec right_moment = second_moment - 12 * left * moment
  spec right_force = 12 * (moment - left * area)
  claim area > 0 and left_force > 0 and right_force > 0 and left_moment > 0 and right_moment > 0
  claim area * second_moment > 12 * moment * moment
  claim left < left_moment.ceil_div(left_force) < moment / area
  claim moment / area < right_moment.floor_div(right_force) < right
  claim every force_at: Int {
    (squeeze(contacts, force_at, right) >= 0) == (left_moment.ceil_div(left_force) <= force_at)
      and (squeeze(contacts, force_at, left) >= 0)
        == (force_at <= right_moment.floor_div(right_force))
  } by {
    squeeze_adds_up(contacts, column_count, force_at, left)
    rounds_inwards(left_moment, left_force, force_at)
    rounds_inwards(right_moment, right_force, force_at)
  }

  contacts_are_within(contacts, column_count, first, last)
  contacts_are_spread(contacts, column_count, last, moment / area)
  core_has_width(section, left, right, moment / area)
  rounds_inwards(left_moment, left_force, left)
  rounds_inwards(right_moment, right_force, right)
}

proof fn rounds_inwards(moment: Int, force: Int, place: Int) {
  require force > 0
  claim (moment.ceil_div(force) <= place) == (moment <= place * force)
  claim (place <= moment.floor_div(force)) == (place * force <= moment)
}

// A force a millimetre to either side of the centre still leaves the joint shut.
proof fn core_has_width(section: Section, left: Int, right: Int, centre: Int) {
  spec (area, moment, second_moment) = (section.area, section.moment, section.second_moment)
  spec arm = right - 250 - centre
  spec spread = second_moment - 24 * centre * moment + 12 * centre * centre * area

  require 0 < area <= 280 and 0 <= left <= centre - 250 and centre + 250 <= right <= 14_000
  require centre * area <= moment < centre * area + area
  require spread >= 250_000 * area + 12 * arm * arm

  claim 12 * right * moment - second_moment <= (centre - 1) * 12 * (right * area - moment)
  claim (centre + 1) * 12 * (moment - left * area) <= second_moment - 12 * left * moment

  prove spread >= 24 * (right - centre) * area by { cases arm <= 10_000 }
}

// A solid wall of one material has the middle third as its core, rounded inwards.
pub proof fn core_is_middle_third(contacts: Contacts, material: Material, first: Int, last: Int) {
  require is_wall(contacts, material, first, last)

  spec (left, right) = (first * 500, last * 500 + 500)
  claim Bearing.on(contacts) is some(bearing)
    and bearing.core_left == (2 * left + right).ceil_div(3)
    and bearing.core_right == (left + 2 * right) / 3

  if Bearing.on(contacts) is some(found) {
    prove found.first == first and found.last == last
    wall_squeeze(contacts, material, first, last, found.core_left)
    wall_squeeze(contacts, material, first, last, found.core_right)
    wall_squeeze(contacts, material, first, last, (2 * left + right).ceil_div(3))
    wall_squeeze(contacts, material, first, last, (left + 2 * right) / 3)
  }
}

spec fn is_wall(contacts: Contacts, material: Material, first: Int, last: Int) -> Bool {
  0 <= first <= last < column_count and material != :opening and every column in 0..column_count {
    contacts[column] == if first <= column <= last { material } else { :opening }
  }
}

proof fn wall_squeeze(
  contacts: Contacts,
  material: Material,
  first: Int,
  last: Int,
  force_at: Int,
) {
  require is_wall(contacts, material, first, last)

  spec (left, right) = (first * 500, last * 500 + 500)
  claim (squeeze(contacts, force_at, right) >= 0) == (3 * force_at >= 2 * left + right)
  claim (squeeze(contacts, force_at, left) >= 0) == (3 * force_at <= left + 2 * right)

  wall_adds_up(contacts, material, first, last, column_count)
  squeeze_adds_up(contacts, column_count, force_at, left)
  squeeze_adds_up(contacts, column_count, force_at, right)
  spec scale = Int(material.stiffness) * 1000 * (last + 1 - first) * (last + 1 - first)
  prove squeeze_to(contacts, column_count, force_at, right)
    == scale * (3 * force_at - 2 * left - right)
  prove squeeze_to(contacts, column_count, force_at, left)
    == scale * (left + 2 * right - 3 * force_at)
  keeps_sign(scale, 3 * force_at - 2 * left - right)
  keeps_sign(scale, left + 2 * right - 3 * force_at)
}

proof fn keeps_sign(scale: Int, number: Int) {
  require scale > 0
  claim (scale * number >= 0) == (number >= 0)
}

proof fn wall_adds_up(contacts: Contacts, material: Material, first: Int, last: Int, end: Int) {
  require is_wall(contacts, material, first, last) and 0 <= end <= column_count

  spec past = max(first, min(end, last + 1))
  spec stiffness = Int(material.stiffness)
  claim area_to(contacts, end) == stiffness * (past - first)
  claim moment_to(contacts, end) == stiffness * 250 * (past * past - first * first)
  claim second_moment_to(contacts, end)
    == stiffness * 1_000_000 * (past * past * past - first * first * first)

  decreases end

  if end > 0 { wall_adds_up(contacts, material, first, last, end - 1) }
}

// All of a bearing follows from its contacts.
pub proof fn contacts_settle_the_bearing(one: Bearing, other: Bearing) {
  require every column in 0..column_count { one.contacts[column] == other.contacts[column] }
  claim identical(one, other)

  prove identical(one.contacts, other.contacts)

  spec (left, right) = (one.first * 500, one.last * 500 + 500)
  prove squeeze(one.contacts, one.core_left, right) >= 0
    and squeeze(one.contacts, other.core_left, right) >= 0
  prove squeeze(one.contacts, one.core_right, left) >= 0
    and squeeze(one.contacts, other.core_right, left) >= 0
}
