// What's on the desk, and all that follows from it.
import ../examples/examples
import ../model/conditions { Conditions }
import ../model/findings { Findings, findings_for }
import ../model/survey

pub var tower = examples.st_aldhelm()
pub var conditions = Conditions { lean: 70, wind: 100 }

pub live surveyed = survey.survey(@tower)

pub live findings: Findings? = match @surveyed {
  :standing(joints) => findings_for(joints, @conditions)
  else => none
}
