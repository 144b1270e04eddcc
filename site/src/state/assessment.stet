// Works out all that the page says and draws about one design. The verdict, the large drawing and
// each card are given one of these, so they can only differ if they're about different towers.
import ../model/bridges { bridging_spots }
import ../model/conditions { Conditions }
import ../model/findings { findings_for }
import ../model/overhangs { overhanging_spots }
import ../model/silence { silent_joints }
import ../model/survey { survey }
import ../model/tolerance { lean_tolerance, wind_tolerance }
import ../model/tower { Depth, Spot, Tower }

// The cells that the model can't vouch for, which are marked and counted as a caution.
pub data Marks { overhangs: List<Spot>, bridges: List<Spot> }

// This is a helper and not a record, so that each value is worked out only when it's read and what
// it depends on has changed. A slider never repeats a survey.
pub helper assessment(tower: Tower, depth: Depth, conditions: Conditions) {
  pub live surveyed = survey(tower, depth)

  // If anything is loose, or there's no tower, there are no joints and none of what follows.
  live joints = @surveyed.joints()

  pub live marks: Marks? = if @joints is none {
    none
  } else {
    Marks { overhangs: overhanging_spots(tower), bridges: bridging_spots(tower) }
  }

  pub live silent = silent_joints(tower, depth)
  pub live findings = @joints.map(joints => findings_for(joints, conditions))
  pub live leans = @joints.map(joints => lean_tolerance(joints, conditions))
  pub live winds = @joints.map(joints => wind_tolerance(joints, conditions))
}
