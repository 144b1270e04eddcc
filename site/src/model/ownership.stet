// What a repair owns of one cell. This is the whole rule, and design.stet applies it to each cell.
//
// A cell has a material, a bell of some weight or none, and that bell's way. In each of the three,
// a repair either has its own or follows the tower as found.
// - Painting the repair makes what's changed its own, unless that's now as it was found.
// - Correcting the tower as found changes just what the repair follows. It never changes what the
//   repair owns, even if the two come to match.
import ./tower { Bell, Cell, Way }

// `owns_bell` is about whether there's a bell, and what it weighs. Its way goes by itself.
pub data Ownership { owns_material: Bool, owns_bell: Bool, way: WaySource }

// A repair's own way lasts even while it has no bell there, in case one returns.
//
// A repair that changed only the weight keeps its bell when the tower as found has none to follow.
// That bell then rings the `spare` way, which is how it rang when its weight was changed.
pub type WaySource = own(Way) | follows(spare: Way)

pub fn Ownership.own_way(self) -> Way? {
  if @way is :own(way) { way } else { none }
}

// If not, the repair's cell is just the one that was found.
pub fn Ownership.owns_anything(self) -> Bool { @owns_material or @owns_bell or @way is :own(_) }

// The repair's cell, once the tower as found has been corrected to have `found` there.
pub fn Ownership.cell_over(self, own: Cell, found: Cell) -> Cell {
  material = if @owns_material { own.material } else { found.material }
  weight = if @owns_bell { own.bell?.weight } else { found.bell?.weight }
  way = match @way {
    :own(way) => way
    :follows(spare) => found.bell?.way else spare
  }

  Cell { material, bell: weight.map(kilograms => Bell { weight: kilograms, way }) }
}

// What the repair owns once its cell has been painted from `was` to `now`.
pub fn Ownership.after_painting(take self, was: Cell, now: Cell, found: Cell) -> Ownership {
  if now.material != was.material { @owns_material = now.material != found.material }
  is_reweighed = now.bell?.weight != was.bell?.weight
  if is_reweighed { @owns_bell = now.bell?.weight != found.bell?.weight }

  if now.bell?.way != was.bell?.way {
    // A bell that's hung where none was found differs in its way too, so it's wholly the repair's.
    @way = if now.bell is some(bell) and bell.way != found.bell?.way {
      :own(bell.way)
    } else {
      following(now)
    }
  } else if is_reweighed and @way is :follows(_) and found.bell is not none {
    // A new weight takes a new spare way, but only while there's a bell to follow.
    @way = following(now)
  }

  self
}

// Follows the tower as found, with the way that a cell's bell has now as the spare. A cell with no
// bell has no use for one.
pub fn following(cell: Cell) -> WaySource { :follows(cell.bell?.way else :fixed) }
