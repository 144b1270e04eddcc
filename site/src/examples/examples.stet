// Towers to start from. They're all invented.
import ../model/conditions { Conditions }
import ../model/painting { Place, Stroke, painted }
import ../model/study { Design, Study }
import ../model/tower { Bell, Material, Tower }

const st_aldhelm_picture: [u8] = embed "st_aldhelm.txt"

pub fn st_aldhelm() -> Study {
  found = built(st_aldhelm_picture, [(35, 11, :tenor), (35, 15, :tenor)])
  buttressed = with_block(with_block(found, :stone, (0, 19), (12, 19)), :stone, (0, 20), (6, 20))
  var study = Study.of(found, Conditions { lean: 70, wind: 100 })
  study.designs.extend([
    Design { name: "New stone", tower: renewed(found) },
    Design { name: "Buttress", tower: buttressed },
    Design { name: "Spire off", tower: with_block(found, :opening, (37, 9), (45, 17)) },
  ])
  study
}

fn renewed(tower: Tower) -> Tower {
  painted(tower, tower.spots_where(cell => cell.material == :mortar), :stone)
}

// Paints a block, which is given by the level and the column of two of its corners.
fn with_block(tower: Tower, material: Material, from: (Int, Int), to: (Int, Int)) -> Tower {
  path = [from, to].map(((level, column)) => Place { level, column })
  Stroke { material, shape: :block, path }.applied_to(tower)
}

// Each bell comes with the level and the column that it hangs from.
fn built(picture: [u8], bells: [(Int, Int, Bell)]) -> Tower {
  var tower = Tower.from_picture(picture.utf8_lossy()) else panic("an example doesn't read")
  for (level, column, bell) in bells { tower.courses[level][column].bell = bell }
  tower
}
