// Draws the findings. All of these go inside the group that leans.
import ../model/findings { Findings, PartReading }
import ./geometry { course_box, point, units, y_of }

// The band in which the force keeps each joint closed.
pub view Core(findings: Findings) {
  parts = parts_of(findings)

  <path class="core" d={parts.map(part => core_box(part)).join("")}/>
  <path class="core-limits" d={parts.map(part => core_limits(part)).join("")}/>
}

fn parts_of(findings: Findings) -> List<PartReading> {
  findings.readings.flat_map(reading => reading.parts)
}

fn core_box(part: PartReading) -> Text {
  bearing = part.bed.bearing
  course_box(part.bed.level, units(F64(bearing.core_left)), units(F64(bearing.core_right)))
}

fn core_limits(part: PartReading) -> Text {
  (y, bearing) = (y_of(part.bed.level), part.bed.bearing)
  (left, right) = (units(F64(bearing.core_left)), units(F64(bearing.core_right)))
  "M{point(left, y)}v-10M{point(right, y)}v-10"
}

// Marks the stretches of each joint that open, and the whole of one whose force is outside it.
pub view FlaggedJoints(findings: Findings) {
  for part in parts_of(findings) key (part.bed.level, part.bed.bearing.first) {
    if part.state != :closed { <path class="flag {part.state.name}" d={gaps_in(part)}/> }
    for contact in part.contacts if contact.strength_used() > 1.0 key contact.column {
      middle = units((contact.closed.left + contact.closed.right) / 2.0)
      <path class="crush" d="M{point(middle, y_of(part.bed.level))}m-3,-3l6,6m0,-6l-6,6"/>
    }
  }
  for reading in findings.readings key reading.level() {
    if reading.together is some(whole) { <path class="flag outside" d={gaps_in(whole)}/> }
  }
}

fn gaps_in(part: PartReading) -> Text {
  (level, bearing) = (part.bed.level, part.bed.bearing)
  if part.state == :outside {
    return along(level, F64(bearing.left()), F64(bearing.right()))
  }

  gaps = part.contacts.map(contact => contact.open()).filter(gap => gap.width() > 0.0)
  gaps.map(gap => along(level, gap.left, gap.right)).join("")
}

fn along(level: Int, left: F64, right: F64) -> Text {
  "M{point(units(left), y_of(level))}H{units(right).to_fixed(1)}"
}

// The line of thrust, which joins the places where the combined force crosses each joint.
pub view ThrustLine(findings: Findings) {
  points = thrust_points(findings)

  <polyline class="halo" points={points}/>
  <polyline class="thrust" points={points}/>
  for reading in findings.readings key reading.level() {
    y = y_of(reading.level())
    <circle
      class="crossing {reading.state.name}"
      cx={units(reading.force_at).to_fixed(1)}
      cy={y}
      r="2.2"
    />
    for part in reading.parts if reading.parts.size > 1 key part.bed.bearing.first {
      <circle class="own {part.state.name}" cx={units(part.force_at).to_fixed(1)} cy={y} r="1.8"/>
    }
  }
}

fn thrust_points(findings: Findings) -> Text {
  findings.readings.map(reading => point(units(reading.force_at), y_of(reading.level()))).join(" ")
}
