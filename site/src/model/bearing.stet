// Works out what a joint has to bear on, and where a force can fall without opening it.
import ./loads { middle_of }
import ./tower { Cell, Column, Course, Level, Material, Tower, cell_size, column_count }

part proofs/bearing

// For each column of a joint, the material that governs there. It's an opening unless there's
// masonry on both sides of the joint.
pub type Contacts = List<Material> where it.size == column_count

// Every length is measured from the left edge of the grid.
pub type Bearing {
  pub readonly contacts: Contacts,

  // The bearing width runs between the outermost contacts, across any openings between them.
  pub readonly first: Int,
  pub readonly last: Int,

  // A force at the centre presses the joint shut evenly. One that's within the core presses it
  // shut everywhere. In a solid wall of one material, the core is the middle third.
  pub readonly centre: Int,
  pub readonly core_left: Int,
  pub readonly core_right: Int,

  pub readonly section: Section,
}
  claim 0 <= @first <= @last < column_count
  claim @contacts[@first] != :opening and @contacts[@last] != :opening
  claim every column, material in @contacts { material == :opening or @first <= column <= @last }

  // The core is inside the bearing width, and has some width on each side of the centre.
  claim @first * 500 < @core_left < @centre < @core_right < @last * 500 + 500
  claim is_true_core(@contacts, @first * 500, @last * 500 + 500, @core_left, @core_right)

  claim is_section_of(@contacts, column_count, @section)
    and @centre == @section.moment / @section.area

  // The beam formula neither overflows nor divides by nothing.
  claim 0 < @section.area <= 280
    and 0 <= @section.moment <= 4_000_000
    and 0 <= @section.second_moment <= 1_000_000_000_000
    and @section.area * @section.second_moment > 12 * @section.moment * @section.moment

// The ground bears as sound stone does.
pub const ground: Course = List.filled(column_count, Cell { material: :stone })

pub fn Bearing.left(self) -> Int { @first * cell_size }
pub fn Bearing.right(self) -> Int { (@last + 1) * cell_size }

// The width of the masonry that's in contact, which leaves out the openings.
pub fn Bearing.solid_width(self) -> Int {
  @contacts.count(material => material != :opening) * cell_size
}

pub fn contacts_between(upper: Course, lower: Course) -> Contacts {
  claim every column, material in result {
    (material != :opening) == (upper[column].is_masonry() and lower[column].is_masonry())
  }

  claim every column, material in result { is_weaker_of(material, upper[column], lower[column]) }

  List.filled_by(column_count, column => weaker(upper[column].material, lower[column].material))
}

pub spec fn is_weaker_of(material: Material, upper: Cell, lower: Cell) -> Bool {
  material.strength == min(upper.material.strength, lower.material.strength)
}

// The material that governs one column of the joint under a course.
pub spec fn contact_at(tower: Tower, level: Level, column: Column) -> Material {
  over = tower.courses[level][column].material
  under = if level == 0 { Material.stone } else { tower.courses[level - 1][column].material }
  if under.strength < over.strength { under } else { over }
}

fn weaker(one: Material, other: Material) -> Material {
  if one.strength <= other.strength { one } else { other }
}

// How hard a joint that could pull as well as push is squeezed at one place by a force at another.
// It's the beam formula N/A + My/I, times a number that's positive, so below 0 the joint opens.
pub spec fn squeeze(contacts: Contacts, force_at: Int, place: Int) -> Int {
  opaque

  range_list(0, column_count).sum(column => squeeze_term(contacts, column, force_at, place))
}

pub spec fn squeeze_term(contacts: Contacts, column: Int, force_at: Int, place: Int) -> Int {
  material = contacts.get(column) else return 0
  middle = column * 500 + 250
  material.stiffness * (12 * (middle - force_at) * (middle - place) + 500 * 500)
}

// The right end of the bearing width opens just when the force is to the left of the core, and the
// left end just when it's to the right.
pub spec fn is_true_core(contacts: Contacts, left: Int, right: Int, from: Int, to: Int) -> Bool {
  opaque

  every force_at: Int {
    (squeeze(contacts, force_at, right) >= 0) == (from <= force_at)
      and (squeeze(contacts, force_at, left) >= 0) == (force_at <= to)
  }
}

pub fn Bearing.on(contacts: Contacts) -> Bearing? {
  claim never panics
  claim (result is none) == contacts.all(material => material == :opening)
  claim if result is some(bearing) { bearing.contacts == contacts }

  first = try contacts.find_where(material => material != :opening)
  last = try contacts.find_last_where(material => material != :opening)
  section = section_of(contacts)
  proof wedges_bound_the_core(contacts, section, first, last)

  // The core is rounded inwards, which errs on the side of flagging a joint.
  (left_moment, left_force) = section.wedge_from((last + 1) * cell_size)
  (right_moment, right_force) = section.wedge_from(first * cell_size)
  (core_left, core_right) = (left_moment.ceil_div(left_force), right_moment.floor_div(right_force))
  prove core_left == (12 * (last * 500 + 500) * section.moment - section.second_moment).ceil_div(
    12 * ((last * 500 + 500) * section.area - section.moment)
  )

  centre = section.moment / section.area
  Bearing { contacts, first, last, centre, core_left, core_right, section }
}

// The area of the contacts and its first two moments, with each contact weighted by its stiffness.
// The second moment is multiplied by 12, which keeps it whole.
pub data Section { area: Int = 0, moment: Int = 0, second_moment: Int = 0 }

fn section_of(contacts: Contacts) -> Section {
  claim is_section_of(contacts, column_count, result)

  var section = Section {}
  for column, material in contacts {
    invariant is_section_of(contacts, column, section)

    (stiffness, middle) = (Int(material.stiffness), middle_of(column))
    section.area += stiffness
    section.moment += stiffness * middle
    section.second_moment += stiffness * (12 * middle * middle + cell_size * cell_size)
  }

  section
}

// A joint is about to open when its pressure is a wedge that comes to nothing at one edge. This
// gives that wedge's moment and force, whose ratio is the far limit of the core.
fn Section.wedge_from(self, edge: Int) -> (Int, Int) {
  ((@second_moment - 12 * edge * @moment).abs(), (12 * (@moment - edge * @area)).abs())
}

// The beam formula: the pressure at one place on a closed joint, for each unit of stiffness, under
// a force of 1 at another.
pub fn Section.squeeze_at(self, place: Int, force_at: F64) -> F64 {
  (fixed, rate) = (@second_moment - 12 * place * @moment, 12 * (place * @area - @moment))
  (F64(fixed) + F64(rate) * force_at) / (F64(cell_size) * F64(@spread()))
}

// The second moment about the centre, times the area.
pub fn Section.spread(self) -> Int { @area * @second_moment - 12 * @moment * @moment }
