// All that a committee is working on: the tower as it was found, and the repairs painted over it.
import json { Json }
import ./conditions { Conditions }
import ./tower { Spot, Tower, column_count, level_count }

pub const max_repairs = 4
pub const max_name_length = 24

pub type Name = Text where not it.is_blank() and it.char_count() <= max_name_length

pub data Design { name: Name, tower: Tower }

// The first design is the tower as found, and the rest are repairs. All share one lean and wind, so
// that they can be compared.
pub data Study { designs: List<Design>, shown: Int = 0, conditions: Conditions }
  where 0 <= shown < designs.size <= 1 + max_repairs

pub Study is Json

pub fn Study.of(tower: Tower, conditions: Conditions) -> Study {
  Study { designs: [Design { name: "As found", tower }], conditions }
}

pub fn Study.found(self) -> read Tower { @designs[0].tower }
pub fn Study.tower(self) -> read Tower { @designs[@shown].tower }
pub fn Study.has_room(self) -> Bool { @designs.size <= max_repairs }

// Replaces the tower that's shown. A change to the tower as found shows through in each repair.
pub fn Study.repaint(edit self, tower: Tower) {
  claim @designs.size == old @designs.size and @designs[@shown].tower == tower

  // Painting a repair never changes the tower as found, or another repair.
  claim every index, design in old @designs {
    if @shown > 0 and index != @shown { @designs[index] == design }
  }

  if @shown == 0 {
    was = copy @found()
    for index in 1..@designs.size { carry_over(edit @designs[index].tower, was, tower) }
  }

  @designs[@shown].tower = tower
}

// A repair keeps what it has changed, and follows the tower as found everywhere else.
fn carry_over(edit repair: Tower, was: Tower, now: Tower) {
  for level in 0..level_count {
    for column in 0..column_count {
      (before, after) = (was.courses[level][column], now.courses[level][column])
      edit cell = repair.courses[level][column]
      if cell.material == before.material { cell.material = after.material }
      if cell.bell == before.bell { cell.bell = after.bell }
    }
  }
}

// Starts a repair from the tower as found, and shows it.
pub fn Study.add_repair(edit self) {
  require @has_room()

  var number = 1
  while @designs.any(design => design.name == "Repair {number}") { number += 1 }
  @designs.push(Design { name: "Repair {number}", tower: @found() })
  @shown = @designs.size - 1
}

// Shows the tower as found afterwards, so that a double click can't remove a second repair.
pub fn Study.remove_repair(edit self) {
  require @shown > 0

  removed = replace(edit @shown, 0)
  _ = @designs.remove(removed)
}

// The cells whose material a repair has changed.
pub fn changed_spots(found: Tower, repair: Tower) -> List<Spot> {
  repair.spots_where(_ => true).filter(spot => repair.at(spot).material != found.at(spot).material)
}
