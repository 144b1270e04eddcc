// Spreads a bed's load over its contacts.
//
// The masonry above is rigid, and tilts on a joint that can push but not pull. So the squeeze
// varies in a straight line until it comes to nothing, and past there the joint is open. A stiff
// material pushes back harder for the same squeeze.
import ./bearing { Bearing, Contacts }
import ./bed { Bed, Position }
import ./conditions { Conditions }
import ./tower { Column, Material, cell_size }

part proofs/pressure

// A kilogram on a millimetre of joint, for each metre of depth, makes this many kilopascals.
const gravity = 9.81

// The search for the closed stretch takes a few rounds, or about 70 for a force at the very edge.
const max_rounds = 100

pub data Span { left: F64, right: F64 }

pub fn Span.width(self) -> F64 { max(@right - @left, 0.0) }

// The pressure on one cell's contact, in kilopascals, at each end of the stretch that's closed.
pub data Contact { column: Column, material: Material, closed: Span, at_left: F64, at_right: F64 }

pub fn Contact.peak(self) -> F64 { max(@at_left, @at_right) }

// The material crushes past 1.
pub fn Contact.strength_used(self) -> F64 { @peak() / F64(@material.strength) }

// What's left of the cell beside its closed stretch.
pub fn Contact.open(self) -> Span {
  cell = span_of(@column)
  if @closed.left > cell.left {
    Span { left: cell.left, right: @closed.left }
  } else {
    Span { left: @closed.right, right: cell.right }
  }
}

// The list is empty if the force is outside the stone, where no pressure could balance it.
pub fn pressure_on(bed: Bed, conditions: Conditions, position: Position) -> List<Contact> {
  match bed.state_in(conditions, position) {
    :closed => closed_pressure_on(bed, bed.force_at(conditions, position))
    :opening =>
      settled_pressure_on(bed.bearing, weight_per_metre(bed), bed.force_at(conditions, position))
    :outside => []
  }
}

pub fn is_crushed_in(bed: Bed, conditions: Conditions, position: Position) -> Bool {
  pressure_on(bed, conditions, position).any(contact => contact.strength_used() > 1.0)
}

pub fn is_crushed(bed: Bed, conditions: Conditions) -> Bool {
  claim result == any position: Position { is_crushed_in(bed, conditions, position) }

  if not bed.is_pushed_by_bells() { return is_crushed_in(bed, conditions, :rest) }
  Position.all.any(position => is_crushed_in(bed, conditions, position))
}

// A closed joint needs no search. Each of its pressures moves steadily with the force, even as
// it's rounded, so a force can't crush it between two places where it doesn't.
fn closed_pressure_on(bed: Bed, force_at: F64) -> List<Contact> {
  claim result.any(contact => contact.strength_used() > 1.0)
    == any column: Column { crushes_at(bed, column, force_at) }

  var contacts = List<Contact>()
  for column, material in bed.bearing.contacts {
    if material != :opening { contacts.push(closed_contact(bed, column, force_at)) }
  }

  contacts
}

fn closed_contact(bed: Bed, column: Column, force_at: F64) -> Contact {
  material = bed.bearing.contacts[column]
  Contact {
    column,
    material,
    closed: span_of(column),
    at_left: closed_pressure(bed, material, column * cell_size, force_at),
    at_right: closed_pressure(bed, material, (column + 1) * cell_size, force_at),
  }
}

fn closed_pressure(bed: Bed, material: Material, place: Int, force_at: F64) -> F64 {
  scale = F64(material.stiffness) * weight_per_metre(bed) * gravity
  max(scale * bed.bearing.section.squeeze_at(place, force_at), 0.0)
}

fn settled_pressure_on(bearing: Bearing, weight: F64, force_at: F64) -> List<Contact> {
  squeeze = settled_squeeze(bearing, weight, force_at)

  var contacts = List<Contact>()
  for column, material in bearing.contacts {
    if material == :opening { continue }
    closed = squeeze.closed_part_of(span_of(column))
    stiffness = F64(material.stiffness)
    (at_left, at_right) =
      (stiffness * squeeze.at(closed.left), stiffness * squeeze.at(closed.right))
    contacts.push(Contact { column, material, closed, at_left, at_right })
  }

  contacts
}

fn weight_per_metre(bed: Bed) -> F64 { F64(bed.load.weight) / F64(bed.depth) }

fn span_of(column: Int) -> Span {
  Span { left: F64(column * cell_size), right: F64((column + 1) * cell_size) }
}

// The pressure for each unit of stiffness: its value under the force, and its slope.
data Squeeze { force_at: F64, under_force: F64 = 1.0, slope: F64 = 0.0 }

fn Squeeze.at(self, place: F64) -> F64 { max(@under_force + @slope * (place - @force_at), 0.0) }

fn Squeeze.closed_part_of(self, span: Span) -> Span {
  if @slope == 0.0 { return span }
  hinge = (@force_at - @under_force / @slope).clamp(span.left, span.right)
  if @slope > 0.0 { Span { ..span, left: hinge } } else { Span { ..span, right: hinge } }
}

// Starts with the whole joint closed, and lets go of whatever would have to pull, until nothing
// does.
fn settled_squeeze(bearing: Bearing, weight: F64, force_at: F64) -> Squeeze {
  width = Span { left: F64(bearing.left()), right: F64(bearing.right()) }
  var squeeze = Squeeze { force_at }
  for _ in 0..max_rounds {
    before = squeeze.closed_part_of(width).width()
    squeeze = squeeze.balanced(bearing.contacts, weight * gravity)
    if squeeze.closed_part_of(width).width() >= before * (1.0 - 1e-9) { break }
  }

  squeeze
}

// The squeeze that carries the force, with no moment about it, on the stretch that this one closes.
fn Squeeze.balanced(self, contacts: Contacts, force: F64) -> Squeeze {
  var area = 0.0, moment = 0.0, second_moment = 0.0
  for column, material in contacts {
    closed = @closed_part_of(span_of(column))
    share = F64(material.stiffness) * closed.width()
    arm = (closed.left + closed.right) / 2.0 - @force_at
    area += share
    moment += share * arm
    second_moment += share * (arm * arm + closed.width() * closed.width() / 12.0)
  }

  scale = force / (area * second_moment - moment * moment)
  Squeeze { force_at: @force_at, under_force: scale * second_moment, slope: -scale * moment }
}
