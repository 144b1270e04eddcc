// One design, and what becomes of a repair when it's painted or the tower as found is corrected.
// ownership.stet has the rule for each cell.
import ./ownership { Ownership, WaySource, following }
import ./tower { Bell, Cell, Spot, Tower, Way, column_count, comes_before, level_count }

pub const max_name_length = 24

pub type Name = Text where not it.is_blank() and it.char_count() <= max_name_length

pub data Design { name: Name, tower: Tower, matched: Matched = Matched {} }

// What a repair owns isn't saved as such, since comparing it with the tower as found mostly shows
// it. The repair owns what differs and follows the rest, and a bell that follows has its present
// way as its spare. These are the exceptions. They're in people's saved studies, so their meaning
// can't change. Only `Design.ownership` reads them, and only `Matched.record` adds to them.
pub data Matched {
  // The materials and bells that are the repair's own, though the tower as found has the same.
  materials: Set<Spot> = Set(),
  bells: Set<Spot> = Set(),

  // The ways that are its own, though the bell as found rings alike, or the repair has no bell.
  ways: Map<Spot, Way> = Map(),

  // The spare ways of its bells that follow, wherever no bell as found rings that way. So where the
  // tower as found has no bell, a bell that's listed follows, and any other was added by the
  // repair.
  spare_ways: Map<Spot, Way> = Map(),
}

pub fn Design.ownership(self, found: Tower, spot: Spot) -> Ownership {
  // What a repair doesn't own is as it was found, and a way that it owns is the one that's shown.
  claim result.owns_material or @tower.at(spot).material == found.at(spot).material
  claim result.owns_bell or @tower.at(spot).bell?.weight == found.at(spot).bell?.weight
  claim if @tower.at(spot).bell is some(bell) {
    if result.own_way() is some(way) {
      bell.way == way
    } else {
      (found.at(spot).bell?.way else bell.way) == bell.way
    }
  }

  (own, other) = (@tower.at(spot), found.at(spot))
  spare = @matched.spare_ways.get(spot)
  follows: WaySource = if spare is some(way) { :follows(way) } else { following(own) }
  way: WaySource = match (own.bell?.way, other.bell?.way) {
    (none, _) => if @matched.ways.get(spot) is some(kept) { :own(kept) } else { follows }
    (some(shown), none) => if spare is none { :own(shown) } else { follows }
    (some(shown), some(as_found)) => if shown != as_found or @matched.ways.has(spot) {
      :own(shown)
    } else {
      follows
    }
  }

  Ownership {
    owns_material: own.material != other.material or @matched.materials.has(spot),
    owns_bell: own.bell?.weight != other.bell?.weight or @matched.bells.has(spot),
    way,
  }
}

// Lists whatever comparing a repair's cell with the one that was found wouldn't show.
fn Matched.record(edit self, spot: Spot, ownership: Ownership, own: Cell, found: Cell) {
  if ownership.owns_material and own.material == found.material { @materials.add(spot) }
  if ownership.owns_bell and own.bell?.weight == found.bell?.weight { @bells.add(spot) }
  match ownership.way {
    :own(way) => if own.bell is none or found.bell?.way == way { @ways[spot] = way }
    :follows(spare) => if ownership.owns_bell
        and own.bell is not none
        and found.bell?.way != spare {
      @spare_ways[spot] = spare
    }
  }
}

fn Matched.forget(edit self, spot: Spot) {
  @materials.swap_remove(spot)
  @bells.swap_remove(spot)
  _ = @ways.swap_remove(spot)
  _ = @spare_ways.swap_remove(spot)
}

spec fn Matched.agrees_with(self, other: Matched, spot: Spot) -> Bool {
  @materials.has(spot) == other.materials.has(spot)
    and @bells.has(spot) == other.bells.has(spot)
    and @ways.get(spot) == other.ways.get(spot)
    and @spare_ways.get(spot) == other.spare_ways.get(spot)
}

// Gives a repair a new tower.
pub fn Design.repaint(edit self, found: Tower, tower: Tower) {
  claim @name == old @name and @tower == tower
  claim every spot: Spot { is_painted_over(found, old self, self, spot) }

  var painted = Design { ..self, tower }
  for level in 0..level_count {
    for column in 0..column_count {
      invariant every spot: Spot {
        if comes_before(spot, level, column) {
          is_painted_over(found, self, painted, spot)
        } else {
          painted.matched.agrees_with(@matched, spot)
        }
      }

      here = Spot { level, column }
      (was, now) = (@tower.at(here), tower.at(here))
      if now == was { continue }
      owned = @ownership(found, here).after_painting(was, now, found.at(here))
      painted.matched.forget(here)
      painted.matched.record(here, owned, now, found.at(here))
    }
  }

  self = painted
}

// Has a repair follow the tower as found, which has been corrected from `was` to `now`.
pub fn Design.carry_over(edit self, was: Tower, now: Tower) {
  claim @name == old @name
  claim every spot: Spot { is_carried_over(was, now, old self, self, spot) }

  var carried = Design { name: @name, tower: now, matched: Matched {} }
  for level in 0..level_count {
    for column in 0..column_count {
      invariant every spot: Spot {
        if comes_before(spot, level, column) {
          is_carried_over(was, now, self, carried, spot)
        } else {
          carried.tower.at(spot) == now.at(spot) and carried.matched.agrees_with(Matched {}, spot)
        }
      }

      here = Spot { level, column }
      owned = @ownership(was, here)
      if not owned.owns_anything() { continue }
      cell = owned.cell_over(@tower.at(here), now.at(here))
      carried.tower.courses[level][column] = cell
      carried.matched.record(here, owned, cell, now.at(here))
    }
  }

  self = carried
}

// The two specs below state the rule apart from the code, so that a slip in either is caught.

// What's painted in a repair is its own, unless it's painted back to how it was found.
pub spec fn is_painted_over(found: Tower, before: Design, after: Design, spot: Spot) -> Bool {
  (was, now) = (before.tower.at(spot), after.tower.at(spot))
  (had, has) = (before.ownership(found, spot), after.ownership(found, spot))
  owns_material = if now.material == was.material {
    had.owns_material
  } else {
    now.material != found.at(spot).material
  }

  owns_bell = if now.bell?.weight == was.bell?.weight {
    had.owns_bell
  } else {
    now.bell?.weight != found.at(spot).bell?.weight
  }

  own_way = if now.bell?.way == was.bell?.way {
    had.own_way()
  } else if now.bell?.way != found.at(spot).bell?.way {
    now.bell?.way
  } else {
    none
  }

  has.owns_material == owns_material and has.owns_bell == owns_bell and has.own_way() == own_way
}

// The tower as found has gone from `was` to `now`. A repair keeps what's its own, which stays its
// own, and follows in the rest. The material, the weight and the way each go by themselves.
pub spec fn is_carried_over(
  was: Tower,
  now: Tower,
  repair: Design,
  carried: Design,
  spot: Spot,
) -> Bool {
  (had, has) = (repair.ownership(was, spot), carried.ownership(now, spot))
  material = if had.owns_material { repair.tower.at(spot).material } else { now.at(spot).material }
  weight = if had.owns_bell {
    repair.tower.at(spot).bell?.weight
  } else {
    now.at(spot).bell?.weight
  }

  way = match had.way {
    :own(way) => way
    :follows(spare) => now.at(spot).bell?.way else spare
  }

  bell = if weight is some(kilograms) { some(Bell { weight: kilograms, way }) } else { none }
  carried.tower.at(spot) == Cell { material, bell }
    and has.owns_material == had.owns_material
    and has.owns_bell == had.owns_bell
    and has.own_way() == had.own_way()
    and if had.owns_bell and bell is not none { has.way == had.way }
}
