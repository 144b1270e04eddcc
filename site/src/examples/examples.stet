// Towers to start from. They're all invented.
import ../model/conditions { Conditions }
import ../model/design { Design }
import ../model/hanging { with_every_way, toggled, with_bell }
import ../model/painting { Place, Stroke, painted }
import ../model/study { Study }
import ../model/tower { Bell, BellSize, Material, Spot, Tower }

const st_aldhelm_picture: [u8] = embed "st_aldhelm.txt"
const campanile_picture: [u8] = embed "campanile.txt"
const twin_gable_picture: [u8] = embed "twin_gable.txt"
const ringing_tower_picture: [u8] = embed "ringing_tower.txt"

pub table Example | label: Str          | note: Str {
  st_aldhelm      | "St Aldhelm's"      | "A lean, and decay on the low side"
  campanile       | "Slender campanile" | "Sound, until the wind gets up"
  twin_gable      | "Twin bell posts"   | "One bell too heavy for its bracket"
  ringing_tower   | "Ring of four"      | "Sound, until its bells are rung"
  pier            | "Plain pier"        | "The middle third, and nothing else"
  empty           | "Empty ground"      | "Paint your own"
}

pub fn Example.study(self) -> Study {
  match self {
    :st_aldhelm => st_aldhelm()
    :campanile => campanile()
    :twin_gable => twin_gable()
    :ringing_tower => ringing_tower()
    :pier => Study.of(with_block(Tower.empty(), :stone, (0, 11), (39, 16)), Conditions { lean: 30 })
    :empty => Study.of(Tower.empty(), Conditions {})
  }
}

// Whether a study has no work that starting from an example couldn't bring back. The lean, the wind
// and the design that's shown don't count.
pub fn is_example(study: Study) -> Bool {
  Example.all.any(example => {
    start = example.study()
    start.designs == study.designs and start.depth == study.depth
  })
}

fn st_aldhelm() -> Study {
  found = built(st_aldhelm_picture, [(35, 11, :tenor), (35, 15, :tenor)])
  buttressed = with_block(with_block(found, :stone, (0, 19), (12, 19)), :stone, (0, 20), (6, 20))
  var study = Study.of(found, Conditions { lean: 70, wind: 100 })
  study.designs.extend([
    Design { name: "New stone", tower: renewed(found) },
    Design { name: "Buttress", tower: buttressed },
    Design { name: "Spire off", tower: with_block(found, :opening, (37, 9), (45, 17)) },
  ])
  study
}

fn campanile() -> Study {
  found = built(campanile_picture, [(43, 13, :tenor)])
  footed = with_block(with_block(found, :stone, (0, 16), (25, 16)), :stone, (0, 10), (25, 10))
  var study = Study.of(found, Conditions { lean: 35, wind: 130 })
  study.designs.extend([
    Design { name: "Bell out", tower: toggled(found, Spot { level: 43, column: 13 }, :tenor) },
    Design { name: "Thicker walls", tower: footed },
  ])
  study
}

fn twin_gable() -> Study {
  found = built(twin_gable_picture, [(25, 11, :treble), (25, 15, :bourdon)])
  var study = Study.of(found, Conditions { wind: -60 })
  study.designs.extend([
    Design { name: "Join the posts", tower: with_block(found, :stone, (25, 12), (25, 14)) },
    Design { name: "Lighter bell", tower: toggled(found, Spot { level: 25, column: 15 }, :treble) },
  ])
  study
}

fn ringing_tower() -> Study {
  var found = built(ringing_tower_picture, [])
  for (level, column, weight) in [(33, 11, 1420), (33, 15, 1960), (39, 11, 760), (39, 15, 1030)] {
    found = with_bell(found, Spot { level, column }, Bell { weight, way: :full_circle })
  }

  buttressed = with_block(with_block(found, :stone, (0, 9), (16, 9)), :stone, (0, 17), (16, 17))
  var study = Study.of(found, Conditions { lean: 35, wind: 40 }, depth: 3)
  study.designs.extend([
    Design { name: "Swing them", tower: with_every_way(found, :swung) },
    Design { name: "Thicker walls", tower: buttressed },
  ])
  study
}

fn renewed(tower: Tower) -> Tower {
  painted(tower, tower.spots_where(cell => cell.material == :mortar), :stone)
}

// Paints a block, which is given by the level and the column of two of its corners.
fn with_block(tower: Tower, material: Material, from: (Int, Int), to: (Int, Int)) -> Tower {
  path = [from, to].map(((level, column)) => Place { level, column })
  Stroke { material, shape: :block, path }.applied_to(tower)
}

// Each bell comes with the level and the column that it hangs from.
fn built(picture: [u8], bells: [(Int, Int, BellSize)]) -> Tower {
  var tower = Tower.from_picture(picture.utf8_lossy().lines()) else panic("an example doesn't read")
  for (level, column, size) in bells { tower.courses[level][column].bell = size.bell() }
  tower
}
