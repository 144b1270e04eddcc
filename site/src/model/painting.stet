// What a stroke of paint does to a tower.
import ./tower { Cell, Column, Level, Material, Spot, Tower }

// A place on the grid or near it. A stroke can run off the edge and come back.
pub data Place { level: Int, column: Int }

pub fn Place.spot(self) -> Spot? {
  Spot { level: try Level.of(@level), column: try Column.of(@column) }
}

pub table Shape | label: Str | hint: Str {
  pen           | "Pen"      | "Drag to paint one cell wide."
  brush         | "Brush"    | "Drag to paint three cells wide."
  block         | "Block"    | "Drag from one corner to the other."
  fill          | "Fill"     | "Press a patch to change all of it."
}

// `path` has each place that the pointer was seen at.
pub data Stroke { material: Material, shape: Shape, path: List<Place> } where path.size > 0

pub fn Stroke.applied_to(self, tower: Tower) -> Tower {
  painted(tower, @spots_on(tower), @material)
}

pub fn Stroke.spots_on(self, tower: Tower) -> List<Spot> {
  (start, end) = (@path[0], @path[@path.size - 1])
  places = match @shape {
    :pen => trail(@path)
    :brush => trail(@path).flat_map(place => around(place))
    :block => block(start, end)
    :fill => patch_at(tower, start)
  }

  places.filter_map(place => place.spot())
}

// Paint changes the material of the given cells and nothing else, so it never takes a bell away.
pub fn painted(take tower: Tower, spots: [Spot], material: Material) -> Tower {
  claim every spot: Spot {
    result.at(spot).bell == (old tower).at(spot).bell
      and result.at(spot).material
        == if spots.has(spot) { material } else { (old tower).at(spot).material }
  }

  for spot in spots { tower.courses[spot.level][spot.column].material = material }
  tower
}

pub fn block(corner: Place, opposite: Place) -> List<Place> {
  var places = List<Place>()
  for level in min(corner.level, opposite.level)..=max(corner.level, opposite.level) {
    for column in min(corner.column, opposite.column)..=max(corner.column, opposite.column) {
      places.push(Place { level, column })
    }
  }

  places
}

fn Place.moved(self, up: Int, across: Int) -> Place {
  Place { level: @level + up, column: @column + across }
}

fn around(place: Place) -> List<Place> { block(place.moved(-1, -1), place.moved(1, 1)) }

// Fills in a path. It steps through sides and never corners, so that a slanting wall holds
// together.
fn trail(path: [Place]) -> List<Place> {
  var places: List<Place> = [path[0]]
  for index in 1..path.size {
    (from, to) = (path[index - 1], path[index])
    (rise, run) = ((to.level - from.level).abs(), (to.column - from.column).abs())
    var at = from
    while at != to {
      (risen, ran) = ((at.level - from.level).abs(), (at.column - from.column).abs())
      if (2 * ran + 1) * rise < (2 * risen + 1) * run {
        at.column += if to.column > from.column { 1 } else { -1 }
      } else {
        at.level += if to.level > from.level { 1 } else { -1 }
      }

      places.push(at)
    }
  }

  places
}

// All the cells of one material that are joined to a place.
fn patch_at(tower: Tower, start: Place) -> List<Place> {
  material = tower.at(start.spot() else return []).material
  var patch = Set<Place>()
  var waiting: List<Place> = [start]
  while waiting.pop() is some(place) {
    spot = place.spot() else continue
    if patch.has(place) or tower.at(spot).material != material { continue }
    patch.add(place)
    waiting.extend([place.moved(1, 0), place.moved(-1, 0), place.moved(0, 1), place.moved(0, -1)])
  }

  patch.map(place => place)
}

pub fn cleared(take tower: Tower, spots: [Spot]) -> Tower {
  claim every spot: Spot {
    result.at(spot) == if spots.has(spot) { Cell {} } else { (old tower).at(spot) }
  }

  for spot in spots { tower.courses[spot.level][spot.column] = Cell {} }
  tower
}
