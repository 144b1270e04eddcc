// A close view of one joint: the force above it, the stone that it bears on, and the pressure
// below.
import ../model/findings { PieceReading }
import ../model/pressure { Contact }
import ../model/tower { cell_size }
import ./geometry { point }

const width = 360.0
const margin = 20.0

// The stone lies between these two heights, and the highest pressure hangs this far below it.
const stone_top = 38.0
const stone_bottom = 50.0
const pressure_depth = 34.0

// Fits a stretch of the joint to the diagram's width.
data Ruler { left: F64, right: F64 }

fn Ruler.x(self, place: F64) -> F64 {
  (margin + (place - @left) / (@right - @left) * (width - 2.0 * margin)).round()
}

// The force is kept in view even when it's outside the stone.
fn ruler_for(piece: PieceReading) -> Ruler {
  bearing = piece.bed.bearing
  Ruler {
    left: min(F64(bearing.left()), piece.force_at),
    right: max(F64(bearing.right()), piece.force_at),
  }
}

pub view JointDiagram(piece: PieceReading) {
  (ruler, bearing) = (ruler_for(piece), piece.bed.bearing)
  (core_left, core_right) = (ruler.x(F64(bearing.core_left)), ruler.x(F64(bearing.core_right)))
  peak = piece.contacts.map(contact => contact.peak()).max() else 1.0

  <svg
    class="diagram"
    viewBox="0 0 {width} 98"
    role="img"
    aria-label="The force and the pressure on this joint"
  >
    <rect
      class="core"
      x={core_left}
      y="14"
      width={core_right - core_left}
      height={stone_top - 14.0}
    />
    <text class="core-label" x={(core_left + core_right) / 2.0} y="10">"core"</text>
    for column, material in bearing.contacts if material != :opening key column {
      (left, right) = (ruler.x(F64(column * cell_size)), ruler.x(F64((column + 1) * cell_size)))
      <rect
        class="contact {material.name}"
        x={left}
        y={stone_top}
        width={right - left}
        height={stone_bottom - stone_top}
      />
    }
    for contact in piece.contacts key contact.column {
      <PressureUnder contact={contact} ruler={ruler} peak={peak}/>
    }
    <path
      class="arrow {piece.state.name}"
      d="M{ruler.x(piece.force_at)},{stone_top}l-6,-10h4v-15h4v15h4z"
    />
    <text x={width / 2.0} y="96">
      if piece.state == :outside {
        "No pressure can balance this force"
      } else {
        "pressure on the stone"
      }
    </text>
  </svg>
}

view PressureUnder(contact: Contact, ruler: Ruler, peak: F64) {
  (left, right) = (ruler.x(contact.closed.left), ruler.x(contact.closed.right))
  corners = [
    point(left, stone_bottom),
    point(left, stone_bottom + pressure_depth * contact.at_left / peak),
    point(right, stone_bottom + pressure_depth * contact.at_right / peak),
    point(right, stone_bottom),
  ]
  gap = contact.open()

  if contact.closed.width() > 0.0 {
    <polygon
      class="pressure"
      class.crushing={contact.strength_used() > 1.0}
      points={corners.join(" ")}
    />
  }
  if gap.width() > 0.0 {
    <path class="gap opening" d="M{ruler.x(gap.left)},{stone_top - 2.5}H{ruler.x(gap.right)}"/>
  }
}
