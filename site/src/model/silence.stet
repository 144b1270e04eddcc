// Surveys a tower as it would be with its bells silent. That's the same at every lean and wind, so
// the sliders needn't repeat it.
import ./hanging { all_rung }
import ./survey { Joint, survey }
import ./tower { Depth, Tower }

// There are none unless a bell rings.
pub fn silent_joints(tower: Tower, depth: Depth) -> List<Joint>? {
  if tower.spots_where(cell => cell.push() > 0).is_empty() { return none }
  survey(all_rung(tower, :fixed), depth).joints()
}
