// Works out what a joint has to bear on, and where a force can fall without opening it.
import ./loads { middle_of }
import ./tower { Cell, Course, Material, cell_size, column_count }

// For each column of a joint, the material that governs there. It's an opening unless there's
// masonry on both sides of the joint.
pub type Contacts = List<Material> where it.size == column_count

// Every length is measured from the left edge of the grid.
pub type Bearing {
  pub readonly contacts: Contacts,

  // The bearing width runs between the outermost contacts, across any openings between them.
  pub readonly first: Int,
  pub readonly last: Int,

  // A force at the centre presses the joint shut evenly. One that's within the core presses it
  // shut everywhere. In a solid wall of one material, the core is the middle third.
  pub readonly centre: Int,
  pub readonly core_left: Int,
  pub readonly core_right: Int,
}
  claim 0 <= @first <= @last < column_count
  claim @contacts[@first] != :opening and @contacts[@last] != :opening
  claim every column, material in @contacts { material == :opening or @first <= column <= @last }

// The ground bears as sound stone does.
pub const ground: Course = List.filled(column_count, Cell { material: :stone })

pub fn Bearing.left(self) -> Int { @first * cell_size }
pub fn Bearing.right(self) -> Int { (@last + 1) * cell_size }

// The width of the masonry that's in contact, which leaves out the openings.
pub fn Bearing.solid_width(self) -> Int {
  @contacts.count(material => material != :opening) * cell_size
}

pub fn contacts_between(upper: Course, lower: Course) -> Contacts {
  claim every column, material in result {
    (material != :opening) == (upper[column].is_masonry() and lower[column].is_masonry())
  }

  List.filled_by(column_count, column => weaker(upper[column].material, lower[column].material))
}

fn weaker(one: Material, other: Material) -> Material {
  if one.strength <= other.strength { one } else { other }
}

pub fn Bearing.on(contacts: Contacts) -> Bearing? {
  claim (result is none) == contacts.all(material => material == :opening)
  claim if result is some(bearing) { bearing.contacts == contacts }

  first = try contacts.find_where(material => material != :opening)
  last = try contacts.find_last_where(material => material != :opening)
  section = section_of(contacts)

  // The core is rounded inwards, which errs on the side of flagging a joint.
  (left_moment, left_force) = section.wedge_from((last + 1) * cell_size)
  (right_moment, right_force) = section.wedge_from(first * cell_size)
  Bearing {
    contacts,
    first,
    last,
    centre: section.moment / section.area,
    core_left: left_moment.ceil_div(left_force),
    core_right: right_moment.floor_div(right_force),
  }
}

// The area of the contacts and its first two moments, with each contact weighted by its stiffness.
// The second moment is multiplied by 12, which keeps it whole.
data Section { area: Int = 0, moment: Int = 0, second_moment: Int = 0 }

fn section_of(contacts: Contacts) -> Section {
  var section = Section {}
  for column, material in contacts {
    (stiffness, middle) = (Int(material.stiffness), middle_of(column))
    section.area += stiffness
    section.moment += stiffness * middle
    section.second_moment += stiffness * (12 * middle * middle + cell_size * cell_size)
  }

  section
}

// A joint is about to open when its pressure is a wedge that comes to nothing at one edge. This
// gives that wedge's moment and force, whose ratio is the far limit of the core.
fn Section.wedge_from(self, edge: Int) -> (Int, Int) {
  ((@second_moment - 12 * edge * @moment).abs(), (12 * (@moment - edge * @area)).abs())
}
