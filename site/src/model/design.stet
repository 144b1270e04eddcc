// One design, and what becomes of a repair when it's painted or the tower as found is corrected.
import ./tower { Bell, Cell, Spot, Tower, Way, column_count, comes_before, level_count }

pub const max_name_length = 24

pub type Name = Text where not it.is_blank() and it.char_count() <= max_name_length

// A repair's material, bell or way of ringing is its own wherever it differs from the tower as
// found. It stays so if that tower is then painted to match, and `matched` remembers what the two
// towers can no longer show.
pub data Design { name: Name, tower: Tower, matched: Matched = Matched {} }

pub data Matched {
  materials: Set<Spot> = Set(),
  bells: Set<Spot> = Set(),

  // The repair's own ways, where the tower as found rings alike, or has taken the bell away.
  ways: Map<Spot, Way> = Map(),

  // See `spare_way`. It's left out while the tower as found still rings that way.
  spare_ways: Map<Spot, Way> = Map(),
}

pub fn Design.owns_material(self, found: Tower, spot: Spot) -> Bool {
  claim result or @tower.at(spot).material == found.at(spot).material

  @tower.at(spot).material != found.at(spot).material or @matched.materials.has(spot)
}

// This is about whether there's a bell, and what it weighs. Its way goes by itself.
pub fn Design.owns_bell(self, found: Tower, spot: Spot) -> Bool {
  claim result or @tower.at(spot).bell?.weight == found.at(spot).bell?.weight

  @tower.at(spot).bell?.weight != found.at(spot).bell?.weight or @matched.bells.has(spot)
}

// There's none where the repair follows the tower as found.
pub fn Design.own_way(self, found: Tower, spot: Spot) -> Way? {
  claim if @tower.at(spot).bell is some(bell) {
    if result is some(way) {
      bell.way == way
    } else {
      (found.at(spot).bell?.way else bell.way) == bell.way
    }
  }

  bell = @tower.at(spot).bell else return @matched.ways.get(spot)
  is_own = if found.at(spot).bell is some(other) {
    bell.way != other.way or @matched.ways.has(spot)
  } else {
    not @matched.spare_ways.has(spot)
  }

  if is_own { bell.way } else { none }
}

// A repair that changed only a bell's weight keeps that bell when the tower as found has none to
// follow. It then rings as it did when its weight was changed, whatever has been tried since.
pub fn Design.spare_way(self, spot: Spot) -> Way {
  @matched.spare_ways.get(spot) else @tower.at(spot).bell?.way else :fixed
}

pub fn Design.repaint(edit self, found: Tower, tower: Tower) {
  was = @tower
  @matched.materials.retain(spot => tower.at(spot).material == was.at(spot).material)
  @matched.bells.retain(spot => tower.at(spot).bell?.weight == was.at(spot).bell?.weight)
  @matched.ways.retain((spot, _) => tower.at(spot).bell?.way == was.at(spot).bell?.way)

  // A new weight makes the way as found the spare one. If there's no bell as found, the spare way
  // has to stay, since it's all that tells this bell from one that the repair added.
  @matched.spare_ways.retain((spot, _) => {
    (before, after) = (was.at(spot).bell, tower.at(spot).bell)
    after == before or (after?.way == before?.way and found.at(spot).bell is none)
  })

  @tower = tower
}

pub spec fn is_painted_over(found: Tower, before: Design, after: Design, spot: Spot) -> Bool {
  (was, now) = (before.tower.at(spot), after.tower.at(spot))
  owns_material = if now.material == was.material {
    before.owns_material(found, spot)
  } else {
    now.material != found.at(spot).material
  }

  owns_bell = if now.bell?.weight == was.bell?.weight {
    before.owns_bell(found, spot)
  } else {
    now.bell?.weight != found.at(spot).bell?.weight
  }

  // A bell that's hung where the tower as found has none differs in its way too, so it's wholly the
  // repair's own.
  own_way = if now.bell?.way == was.bell?.way {
    before.own_way(found, spot)
  } else if now.bell?.way != found.at(spot).bell?.way {
    now.bell?.way
  } else {
    none
  }

  after.owns_material(found, spot) == owns_material
    and after.owns_bell(found, spot) == owns_bell
    and after.own_way(found, spot) == own_way
}

pub fn Design.carry_over(edit self, was: Tower, now: Tower) {
  claim @name == old @name
  claim every spot: Spot { is_carried_over(was, now, old self, self, spot) }

  var carried = Design { name: @name, tower: now, matched: Matched {} }
  for level in 0..level_count {
    for column in 0..column_count {
      invariant every spot: Spot {
        if comes_before(spot, level, column) {
          is_carried_over(was, now, self, carried, spot)
        } else {
          carried.tower.at(spot) == now.at(spot)
            and not carried.matched.materials.has(spot)
            and not carried.matched.bells.has(spot)
            and not carried.matched.ways.has(spot)
            and not carried.matched.spare_ways.has(spot)
        }
      }

      here = Spot { level, column }
      (own, found) = (@tower.at(here), now.at(here))
      if @owns_material(was, here) {
        carried.tower.courses[level][column].material = own.material
        if own.material == found.material { carried.matched.materials.add(here) }
      }

      (owns_bell, own_way) = (@owns_bell(was, here), @own_way(was, here))
      if not owns_bell and own_way is none { continue }
      weight = if owns_bell { own.bell?.weight } else { found.bell?.weight }
      way = own_way else found.bell?.way else @spare_way(here)
      carried.tower.courses[level][column].bell =
        weight.map(kilograms => Bell { weight: kilograms, way })

      if owns_bell and weight == found.bell?.weight { carried.matched.bells.add(here) }
      if own_way is not none {
        if weight is none or found.bell?.way == way { carried.matched.ways[here] = way }
      } else if weight is not none and found.bell?.way != @spare_way(here) {
        carried.matched.spare_ways[here] = @spare_way(here)
      }
    }
  }

  self = carried
}

// The tower as found has gone from `was` to `now`. A repair keeps what's its own, which stays its
// own, and follows in the rest. The material, the weight and the way each go by themselves.
pub spec fn is_carried_over(
  was: Tower,
  now: Tower,
  repair: Design,
  carried: Design,
  spot: Spot,
) -> Bool {
  (owns_material, owns_bell) = (repair.owns_material(was, spot), repair.owns_bell(was, spot))
  material = if owns_material { repair.tower.at(spot).material } else { now.at(spot).material }
  weight = if owns_bell { repair.tower.at(spot).bell?.weight } else { now.at(spot).bell?.weight }
  own_way = repair.own_way(was, spot)
  way = own_way else now.at(spot).bell?.way else repair.spare_way(spot)
  bell = if weight is some(kilograms) { some(Bell { weight: kilograms, way }) } else { none }
  carried.tower.at(spot) == Cell { material, bell }
    and carried.owns_material(now, spot) == owns_material
    and carried.owns_bell(now, spot) == owns_bell
    and carried.own_way(now, spot) == own_way
    and if owns_bell and bell is not none and own_way is none {
      carried.spare_way(spot) == repair.spare_way(spot)
    }
}
