// A bar beside each joint, for how much of its core the force has used.
import ../model/findings { Findings, Reading }
import ../state/desk
import ../state/hand
import ./geometry { frame_height, frame_top, place_at, point, y_of }

const width = 104.0

// A bar is this long when the force is at the edge of the core, and stops growing at the limit.
const full_core = 36.0
const limit = 2.6

fn length_for(reading: Reading) -> F64 { full_core * min(reading.core_used(), limit) }

// The inspector and the table give the same figures, and pick a joint without a pointer.
pub view Gauge() {
  <svg
    id="gauge"
    viewBox="0 {frame_top} {width} {frame_height}"
    role="presentation"
    on.click={hand.pick_joint(place_at(0.0, event.y / event.height, 0).level)}
  >
    if desk.assessed.findings is some(findings) {
      for reading in findings.readings key reading.level() {
        <rect
          class="bar {reading.state.name}"
          class.inspected={hand.inspected_level == reading.level()}
          y={y_of(reading.level()) - 8.0}
          width={max(length_for(reading), 1.0).to_fixed(1)}
          height="8"
        />
      }
      if desk.findings_before is some(before) {
        <polyline class="before" points={profile_of(before)}/>
      }
      <path class="limit" d="M{full_core},4V-470"/>
      <text y="-476">"Core used"</text>
      <text x={full_core} y="15" text-anchor="middle">"100%"</text>
    }
  </svg>
}

// Steps around the ends of another design's bars.
fn profile_of(findings: Findings) -> Text {
  steps = findings.readings.map(reading => {
    (x, y) = (length_for(reading), y_of(reading.level()))
    "{point(x, y + 1.0)} {point(x, y - 9.0)}"
  })

  steps.join(" ")
}
