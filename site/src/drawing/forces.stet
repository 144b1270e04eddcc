// Draws the findings. All of these go inside the group that leans.
import ../model/bed { Bed, Position }
import ../model/findings { Findings, Reading }
import ./geometry { course_box, point, units, y_of }

// The band in which the force keeps each joint closed.
pub view Core(findings: Findings) {
  beds = findings.readings.flat_map(reading => reading.joint.pieces)

  <path class="core" d={beds.map(bed => core_box(bed)).join("")}/>
  <path class="core-limits" d={beds.map(bed => core_limits(bed)).join("")}/>
}

fn core_box(bed: Bed) -> Text {
  bearing = bed.bearing
  course_box(bed.level, units(F64(bearing.core_left)), units(F64(bearing.core_right)))
}

fn core_limits(bed: Bed) -> Text {
  (y, bearing) = (y_of(bed.level), bed.bearing)
  (left, right) = (units(F64(bearing.core_left)), units(F64(bearing.core_right)))
  "M{point(left, y)}v-10M{point(right, y)}v-10"
}

// Marks the stretches of each joint that open in any position, and the whole of one whose force is
// outside it.
pub view FlaggedJoints(findings: Findings) {
  for reading in findings.readings key reading.level() {
    for index, bed in reading.joint.pieces key bed.bearing.first {
      match reading.state_of(index) {
        :closed => {}
        :opening => <path class="flag opening" d={gaps_in(reading, index)}/>
        :outside => <path class="flag outside" d={across(bed)}/>
      }
    }
    if reading.is_crushing() {
      for contact in reading.hardest_pressed() if contact.strength_used() > 1.0 key contact.column {
        middle = units((contact.closed.left + contact.closed.right) / 2.0)
        <path class="crush" d="M{point(middle, y_of(reading.level()))}m-3,-3l6,6m0,-6l-6,6"/>
      }
    }
    if reading.stances.any(stance => stance.together is not none) {
      <path class="flag outside" d={across(reading.joint.whole)}/>
    }
  }
}

fn gaps_in(reading: Reading, index: Int) -> Text {
  contacts = reading.stances.flat_map(stance => stance.pieces[index].contacts)
  gaps = contacts.map(contact => contact.open()).filter(gap => gap.width() > 0.0)
  gaps.map(gap => along(reading.level(), gap.left, gap.right)).join("")
}

fn across(bed: Bed) -> Text {
  along(bed.level, F64(bed.bearing.left()), F64(bed.bearing.right()))
}

fn along(level: Int, left: F64, right: F64) -> Text {
  "M{point(units(left), y_of(level))}H{units(right).to_fixed(1)}"
}

// The line of thrust, which joins the places where the combined force crosses each joint at
// rest. The band around it is what that force sweeps as the bells ring.
pub view ThrustLine(findings: Findings, is_tinted: Bool = true) {
  points = thrust_points(findings, :rest).join(" ")

  if findings.base().joint.is_pushed_by_bells() {
    <polygon class="sweep" class.tinted={is_tinted} points={sweep_points(findings)}/>
  }
  <polyline class="halo" points={points}/>
  <polyline class="thrust" points={points}/>
  for reading in findings.readings key reading.level() {
    y = y_of(reading.level())
    <circle
      class="crossing {reading.state.name}"
      cx={units(reading.stance(:rest).force_at).to_fixed(1)}
      cy={y}
      r="2.2"
    />
    for index, piece in reading.stance(:rest).pieces
        if reading.joint.pieces.size > 1
        key piece.bed.bearing.first {
      if piece.bed.is_pushed_by_bells() {
        (left, right) = (reading.stance(:left).pieces[index], reading.stance(:right).pieces[index])
        <path class="own-sweep" d={along(reading.level(), left.force_at, right.force_at)}/>
      }
      <circle
        class="own {reading.state_of(index).name}"
        cx={units(piece.force_at).to_fixed(1)}
        cy={y}
        r="1.8"
      />
    }
  }
}

fn thrust_points(findings: Findings, position: Position) -> List<Text> {
  findings.readings.map(
    reading => point(units(reading.stance(position).force_at), y_of(reading.level()))
  )
}

// Up the right side, and down the left.
fn sweep_points(findings: Findings) -> Text {
  (thrust_points(findings, :right) + thrust_points(findings, :left).reversed()).join(" ")
}
