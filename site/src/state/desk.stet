// What's on the desk, and all that follows from it.
import ../examples/examples
import ../model/conditions { Conditions }
import ../model/findings { findings_for }
import ../model/survey { Joint }
import ../model/tolerance

pub var tower = examples.st_aldhelm()
pub var conditions = Conditions { lean: 70, wind: 100 }

pub live surveyed = survey.survey(@tower)

// There are no joints, and so no results, unless there's a tower with nothing loose.
live joints: List<Joint>? = if @surveyed is :standing(joints) { joints } else { none }

pub live findings = @joints.map(joints => findings_for(joints, @conditions))
pub live lean_tolerance = @joints.map(joints => tolerance.lean_tolerance(joints, @conditions))
pub live wind_tolerance = @joints.map(joints => tolerance.wind_tolerance(joints, @conditions))

pub fn set_conditions(conditions: Conditions) { @conditions = conditions }
