// Measures how much a repair changes.
import ./tower { Tower }

// The work that a repair takes, in cells of masonry and in bells.
pub data Work {
  added: Int = 0,
  replaced: Int = 0,
  removed: Int = 0,
  bells_hung: Int = 0,
  bells_taken_down: Int = 0,
}

pub fn work_for(found: Tower, repair: Tower) -> Work {
  var work = Work {}
  for level, course in repair.courses {
    for column, after in course {
      before = found.courses[level][column]
      if before.material != after.material {
        if not before.is_masonry() {
          work.added += 1
        } else if not after.is_masonry() {
          work.removed += 1
        } else {
          work.replaced += 1
        }
      }

      if before.bell != after.bell {
        if after.bell is not none { work.bells_hung += 1 }
        if before.bell is not none { work.bells_taken_down += 1 }
      }
    }
  }

  work
}
