// All that a committee is working on: the tower as it was found, and the repairs painted over it.
import json { Json }
import ./conditions { Conditions }
import ./tower { Cell, Spot, Tower, column_count, comes_before, level_count }

pub const max_repairs = 4
pub const max_name_length = 24

pub type Name = Text where not it.is_blank() and it.char_count() <= max_name_length

pub data Design { name: Name, tower: Tower }

// The first design is the tower as found, and the rest are repairs. All share one lean and wind, so
// that they can be compared.
pub data Study { designs: List<Design>, shown: Int = 0, conditions: Conditions }
  where 0 <= shown < designs.size <= 1 + max_repairs

pub Study is Json

pub fn Study.of(tower: Tower, conditions: Conditions) -> Study {
  Study { designs: [Design { name: "As found", tower }], conditions }
}

pub fn Study.found(self) -> read Tower { @designs[0].tower }
pub fn Study.tower(self) -> read Tower { @designs[@shown].tower }
pub fn Study.has_room(self) -> Bool { @designs.size <= max_repairs }

// Replaces the tower that's shown. A change to the tower as found shows through in each repair.
pub fn Study.repaint(edit self, tower: Tower) {
  claim @designs.size == old @designs.size and @designs[@shown].tower == tower

  // Painting a repair never changes the tower as found, or another repair.
  claim every index, design in old @designs {
    if @shown > 0 and index != @shown { @designs[index] == design }
  }

  claim every index, design in old @designs {
    if @shown == 0 and index > 0 {
      every spot: Spot {
        (before, after) = ((old @designs)[0].tower.at(spot), tower.at(spot))
        is_carried_over(before, after, design.tower.at(spot), @designs[index].tower.at(spot))
      }
    }
  }

  // Correcting the tower as found never makes a repair propose work on a cell that it had left
  // alone.
  claim every index, design in old @designs {
    if @shown == 0 {
      every spot: Spot {
        if design.tower.at(spot) == (old @designs)[0].tower.at(spot) {
          @designs[index].tower.at(spot) == @designs[0].tower.at(spot)
        }
      }
    }
  }

  claim @shown == old @shown and @conditions == old @conditions
  claim every index, design in old @designs { @designs[index].name == design.name }

  if @shown == 0 {
    was = copy @found()
    for index in 1..@designs.size { carry_over(edit @designs[index].tower, was, tower) }
  }

  @designs[@shown].tower = tower
}

// A repair ends up the same, whatever the tower as found was painted as on the way. So no painting
// of that tower can lose a repair's work.
pub proof fn detours_leave_no_trace(study: Study, detour: Tower, end: Tower) {
  require study.shown == 0
  claim if repainted(repainted(study, detour), end) returns roundabout
      and repainted(study, end) returns direct {
    every index, design in direct.designs {
      every spot: Spot {
        roundabout.designs[index].tower.at(spot) == design.tower.at(spot)
      }
    }
  }
}

spec fn repainted(study: Study, tower: Tower) -> Study {
  var next = study
  next.repaint(tower)
  next
}

// A cell as found has gone from `before` to `after`. A repair keeps what it had changed there, and
// follows in the rest. The material and the bell each go by themselves.
pub spec fn is_carried_over(before: Cell, after: Cell, repaired: Cell, carried: Cell) -> Bool {
  material = if repaired.material != before.material { repaired.material } else { after.material }
  bell = if repaired.bell != before.bell { repaired.bell } else { after.bell }
  carried.material == material and carried.bell == bell
}

fn carry_over(edit repair: Tower, was: Tower, now: Tower) {
  claim every spot: Spot {
    is_carried_over(was.at(spot), now.at(spot), (old repair).at(spot), repair.at(spot))
  }

  for level in 0..level_count {
    for column in 0..column_count {
      invariant every spot: Spot {
        if comes_before(spot, level, column) {
          is_carried_over(was.at(spot), now.at(spot), (old repair).at(spot), repair.at(spot))
        } else {
          repair.at(spot) == (old repair).at(spot)
        }
      }

      (before, after) = (was.courses[level][column], now.courses[level][column])
      edit cell = repair.courses[level][column]
      if cell.material == before.material { cell.material = after.material }
      if cell.bell == before.bell { cell.bell = after.bell }
    }
  }
}

// Starts a repair from the tower as found, and shows it.
pub fn Study.add_repair(edit self) {
  require @has_room()
  claim @shown == old @designs.size and @designs.size == @shown + 1
  claim @designs[..@shown] == old @designs and @designs[@shown].tower == @designs[0].tower
  claim @conditions == old @conditions

  var number = 1
  while @designs.any(design => design.name == "Repair {number}") { number += 1 }
  @designs.push(Design { name: "Repair {number}", tower: @found() })
  @shown = @designs.size - 1
}

// Shows the tower as found afterwards, so that a double click can't remove a second repair.
pub fn Study.remove_repair(edit self) {
  require @shown > 0
  claim @designs == (old @designs).without(old @shown) and @conditions == old @conditions

  removed = replace(edit @shown, 0)
  _ = @designs.remove(removed)
}

// The cells whose material a repair has changed.
pub fn changed_spots(found: Tower, repair: Tower) -> List<Spot> {
  claim every spot: Spot {
    result.has(spot) == (repair.at(spot).material != found.at(spot).material)
  }

  repair.spots_where(_ => true).filter(spot => repair.at(spot).material != found.at(spot).material)
}
