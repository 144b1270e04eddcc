// Towers for the tests to try. None has anything loose.
import random
import ./footing { loose_spots }
import ./painting { cleared }
import ./tower { Bell, Cell, Column, Material, Tower, Way, column_count, level_count, pictured }

fn standing(tower: Tower) -> Tower { cleared(tower, loose_spots(tower)) }

// A sketch is small, so that its cells often meet and a failure is easy to read.
pub data Sketch { materials: [[Material; 7]; 6], bells: [(u8, u8, Bell); 2] }

pub fn Sketch.tower(self) -> Tower {
  var tower = Tower.empty()
  for level, row in @materials {
    for column, material in row { tower.courses[level][column].material = material }
  }

  for (level, column, bell) in @bells { tower.courses[level % 6][column % 7].bell = bell }
  standing(tower)
}

// A plan is for a tower of any size, anywhere on the grid. Each course is the one below with a few
// stretches repainted, so that piers rise a long way, and branch, meet and end as they go.
pub data Plan { seed: u32, height: Height, left: Column, width: Width }

pub type Height = Int where 1 <= it <= level_count
pub type Width = Int where 1 <= it <= column_count

pub fn Plan.tower(self) -> Tower {
  var rng = random.new(@seed)
  var tower = Tower.empty()
  left = min(@left, column_count - @width)
  var materials = List.filled_by(@width, _ => Material.all[rng.below(4)])
  for level in 0..@height {
    for _ in 0..rng.below(3) {
      (start, material) = (rng.below(@width), Material.all[min(rng.below(5), 3)])
      for at in start..min(start + 1 + rng.below(4), @width) { materials[at] = material }
    }

    for at, material in materials {
      bell = if rng.below(40) == 0 {
        some(Bell { weight: 50 + rng.below(9951), way: Way.all[rng.below(3)] })
      } else {
        none
      }

      tower.courses[level][left + at] = Cell { material, bell }
    }
  }

  standing(tower)
}

// Every cell is sound stone, and has the heaviest bell.
pub fn heaviest_tower(way: Way = :fixed) -> Tower {
  course = List.filled(column_count, Cell { material: :stone, bell: Bell { weight: 10_000, way } })
  Tower { courses: List.filled(level_count, course) }
}

// Each of these reaches the top of the grid and its right edge.
pub fn extreme_towers() -> List<Tower> {
  (wall, piers, post) = ("#".repeat(28), ".#".repeat(14), ".".repeat(27) + "~")
  [
    heaviest_tower(),
    heaviest_tower(way: :full_circle),
    pictured(List<Str>.filled(48, post)),
    pictured(List<Str>.filled(48, piers)),
    pictured(List<Str>.filled(47, piers) + [wall]),
    pictured([wall[..]] + List<Str>.filled(47, piers)),
    pictured(List<Str>.filled(47, wall) + [post]),
  ]
}
