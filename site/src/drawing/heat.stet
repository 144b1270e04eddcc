// Colours each cell by the highest pressure on the joint under it.
import ../model/findings { Findings }
import ../model/tower { Spot, Tower }
import ./geometry { cover }

// Each band goes up to a pressure, in kilopascals.
pub table Band | up_to: Int | color: Literal {
  slight       | 50         | "#e8f3f8"
  low          | 100        | "#c4e0ef"
  modest       | 200        | "#98c6e4"
  fair         | 400        | "#68a3d4"
  high         | 800        | "#477bbf"
  severe       | 1600       | "#3c4c9f"
  extreme      | 3200       | "#2a1f5e"
}

// Masonry that nothing presses on is left bare.
pub const unpressed_color: Literal = "#e4ddcf"

fn band_of(pressure: F64) -> Band {
  Band.all.first_where(band => pressure <= F64(band.up_to)) else :extreme
}

// This goes inside the group that leans.
pub view Heat(tower: Tower, findings: Findings) {
  cells = pressed_cells(findings)

  <path
    class="unpressed"
    fill={unpressed_color}
    d={cover(tower.spots_where(cell => cell.is_masonry()))}
  />
  for band in Band.all {
    <path class="heat-{band.name}" fill={band.color} d={cover(cells.get(band) else [])}/>
  }
}

fn pressed_cells(findings: Findings) -> Map<Band, List<Spot>> {
  var cells = Map<Band, List<Spot>>()
  for reading in findings.readings {
    for contact in reading.hardest_pressed() {
      if contact.closed.width() == 0.0 { continue }
      spot = Spot { level: reading.level(), column: contact.column }
      cells.get_or_insert(band_of(contact.peak()), []).push(spot)
    }
  }

  cells
}
