// Towers to start from. They're all invented.
import ../model/tower { Bell, Tower }

const st_aldhelm_picture: [u8] = embed "st_aldhelm.txt"

pub fn st_aldhelm() -> Tower {
  built(st_aldhelm_picture, [(35, 11, :tenor), (35, 15, :tenor)])
}

// Each bell comes with the level and the column that it hangs from.
fn built(picture: [u8], bells: [(Int, Int, Bell)]) -> Tower {
  var tower = Tower.from_picture(picture.utf8_lossy()) else panic("an example doesn't read")
  for (level, column, bell) in bells { tower.courses[level][column].bell = bell }
  tower
}
