// All that a committee is working on: the tower as it was found, and the repairs painted over it.
import json { Json }
import ./conditions { Conditions }
import ./design { Design, is_carried_over, is_painted_over }
import ./tower { Depth, Spot, Tower }

pub const max_repairs = 4

// The first design is the tower as found, and the rest are repairs. All share one depth, lean and
// wind, so that they can be compared.
pub data Study { designs: List<Design>, shown: Int = 0, conditions: Conditions, depth: Depth = 1 }
  where 0 <= shown < designs.size <= 1 + max_repairs

pub Study is Json

pub fn Study.of(tower: Tower, conditions: Conditions, depth: Depth = 1) -> Study {
  Study { designs: [Design { name: "As found", tower }], conditions, depth }
}

pub fn Study.found(self) -> read Tower { @designs[0].tower }
pub fn Study.tower(self) -> read Tower { @designs[@shown].tower }
pub fn Study.has_room(self) -> Bool { @designs.size <= max_repairs }

pub fn Study.has_same_work_as(self, other: Study) -> Bool {
  @designs == other.designs and @conditions == other.conditions and @depth == other.depth
}

// Replaces the tower that's shown. A change to the tower as found shows through in each repair.
pub fn Study.repaint(edit self, tower: Tower) {
  claim @designs.size == old @designs.size and @designs[@shown].tower == tower

  // Painting a repair never changes the tower as found, or another repair.
  claim every index, design in old @designs {
    if @shown > 0 and index != @shown { @designs[index] == design }
  }

  claim every index, design in old @designs {
    if @shown == 0 and index > 0 {
      every spot: Spot {
        is_carried_over((old @designs)[0].tower, tower, design, @designs[index], spot)
      }
    }
  }

  // Correcting the tower as found never makes a repair propose work on a cell that it had left
  // alone.
  claim every index, design in old @designs {
    if @shown == 0 {
      every spot: Spot {
        was = (old @designs)[0].tower
        owned = design.ownership(was, spot)
        if not owned.owns_material and not owned.owns_bell and owned.own_way() is none {
          @designs[index].tower.at(spot) == @designs[0].tower.at(spot)
        }
      }
    }
  }

  // What's painted in a repair is its own, unless it's painted back to how it was found.
  claim if @shown > 0 {
    every spot: Spot {
      is_painted_over(@designs[0].tower, (old @designs)[@shown], @designs[@shown], spot)
    }
  }

  claim @shown == old @shown and @conditions == old @conditions and @depth == old @depth
  claim every index, design in old @designs { @designs[index].name == design.name }

  found = copy @found()
  if @shown == 0 {
    for index in 1..@designs.size { @designs[index].carry_over(found, tower) }
    @designs[0].tower = tower
  } else {
    @designs[@shown].repaint(found, tower)
  }
}

// A repair ends up the same, whatever the tower as found was painted as on the way. So no painting
// of that tower can lose a repair's work.
pub proof fn detours_leave_no_trace(study: Study, detour: Tower, end: Tower) {
  require study.shown == 0
  claim if repainted(study, detour) returns halfway
      and repainted(halfway, end) returns roundabout
      and repainted(study, end) returns direct {
    every index, design in direct.designs {
      every spot: Spot {
        roundabout.designs[index].tower.at(spot) == design.tower.at(spot)
      }
    }
  }
}

// Changing only a bell's weight, in any design, changes its way in none of them, nor whether that
// follows the tower as found.
pub proof fn reweighing_leaves_the_way(study: Study, tower: Tower, spot: Spot) {
  require study.tower().at(spot).bell is some(was)
    and tower.at(spot).bell is some(now)
    and now.way == was.way
  claim if repainted(study, tower) returns after {
    every index, design in study.designs {
      after.designs[index].tower.at(spot).bell?.way == design.tower.at(spot).bell?.way
        and if index > 0 {
          after.designs[index].ownership(after.found(), spot).own_way()
            == design.ownership(study.found(), spot).own_way()
        }
    }
  }
}

pub fn repainted(take study: Study, tower: Tower) -> Study {
  study.repaint(tower)
  study
}

// Starts a repair from the tower as found, and shows it.
pub fn Study.add_repair(edit self) {
  require @has_room()
  claim @shown == old @designs.size and @designs.size == @shown + 1
  claim @designs[..@shown] == old @designs and @designs[@shown].tower == @designs[0].tower
  claim @conditions == old @conditions and @depth == old @depth
  claim every spot: Spot {
    owned = @designs[@shown].ownership(@designs[0].tower, spot)
    not owned.owns_material and not owned.owns_bell and owned.own_way() is none
  }

  var number = 1
  while @designs.any(design => design.name == "Repair {number}") { number += 1 }
  @designs.push(Design { name: "Repair {number}", tower: @found() })
  @shown = @designs.size - 1
}

// Shows the tower as found afterwards, so that a double click can't remove a second repair.
pub fn Study.remove_repair(edit self) {
  require @shown > 0
  claim @designs == (old @designs).without(old @shown)
    and @conditions == old @conditions
    and @depth == old @depth

  removed = replace(edit @shown, 0)
  _ = @designs.remove(removed)
}
