import ./bearing { Bearing }
import ./bed { tonne_on }
import ./loads { Load }

fn is_near(found: F64, expected: F64) -> Bool { (found - expected).abs() < 1e-4 }

fn pressure_at(line: Str, across: Int) -> List<Contact> {
  pressure_on(tonne_on(line, across), Conditions {}, :rest)
}

test "a central force presses evenly" {
  contacts = pressure_at("######", 1500)
  expect contacts.all(contact => is_near(contact.at_left, 3.27) and is_near(contact.at_right, 3.27))
}

test "outside the core, a wedge three times as long as the way to the edge carries it all" {
  contacts = pressure_at("######", 2600)
  expect is_near(contacts.sum(contact => contact.closed.width()), 1200.0)
  expect is_near(contacts[5].peak(), 2.0 * 9810.0 / 1200.0)
  expect contacts[0].open() == Span { left: 0.0, right: 500.0 }
  expect is_near(contacts[3].open().left, 1500.0) and is_near(contacts[3].open().right, 1800.0)
}

test "a force on the left opens the right" {
  contacts = pressure_at("######", 400)
  expect is_near(contacts[2].open().left, 1200.0) and is_near(contacts[2].open().right, 1500.0)
  expect contacts[5].open() == Span { left: 2500.0, right: 3000.0 }
}

test "sound facings draw the load from a soft core" {
  contacts = pressure_at("#oo#", 1000)
  expect is_near(contacts[0].peak(), 9810.0 / 500.0 * 10.0 / 28.0)
  expect is_near(contacts[1].strength_used(), 9810.0 / 500.0 * 4.0 / 28.0 / 1500.0)
}

test "a force a hair from the edge still has a pressure" {
  load = Load { weight: 6_000_000, across: 6_000_000 * 14_000 - 1 }
  contacts = pressure_on(Bed { ..tonne_on("#".repeat(28), 0), load }, Conditions {}, :rest)
  expect contacts[27].strength_used() > 1.0 and contacts[26].peak() == 0.0
}

expect pressure_at("######", each(0, 3001)) == []

test "the pressure balances the force, and leaves a gap just when the joint is said to open" (
  materials: [Material; 28],
  place: u16,
) {
  bearing = Bearing.on(List.filled_by(28, column => materials[column])) else return
  across = bearing.left() + 1 + Int(place) % (bearing.right() - bearing.left() - 1)
  bed = Bed { ..tonne_on("#", across), bearing }
  contacts = pressure_on(bed, Conditions {}, :rest)

  var force = 0.0, moment = 0.0
  for Contact { closed, at_left, at_right, .. } in contacts {
    share = closed.width() * (at_left + at_right) / 2.0
    force += share
    moment += share * closed.left
      + closed.width() * closed.width() * (at_left + 2.0 * at_right) / 6.0
  }

  expect is_near(force, 9810.0) and is_near(moment / force, F64(across))
  is_open = contacts.any(contact => contact.open().width() > 1e-6)
  expect is_open == (bed.state(Conditions {}) == :opening)
}

test "on a closed joint, the beam formula gives what the search would settle on" (
  materials: [Material; 28],
  place: u16,
) {
  bearing = Bearing.on(List.filled_by(28, column => materials[column])) else return
  across = bearing.core_left + Int(place) % (bearing.core_right - bearing.core_left + 1)
  bed = Bed { ..tonne_on("#", across), bearing }
  (direct, settled) =
    (pressure_on(bed, Conditions {}, :rest), settled_pressure_on(bearing, 1000.0, F64(across)))
  expect direct.map(contact => contact.column) == settled.map(contact => contact.column)
  for at, contact in direct {
    expect is_near(contact.at_left, settled[at].at_left)
      and is_near(contact.at_right, settled[at].at_right)
  }
}

test "a deeper joint spreads the same load over more stone, whether it's closed or open" {
  across = each(1700, 2600)
  deep = pressure_on(Bed { ..tonne_on("######", across), depth: 4 }, Conditions {}, :rest)
  expect is_near(4.0 * deep[5].peak(), pressure_at("######", across)[5].peak())
}
