import ../model/conditions { Conditions }
import ../model/findings { findings_for }
import ../model/sketches { Plan }
import ../model/survey { survey }
import ../model/tower { Depth }

test "by state, the worst joint sorts last, and the sound ones before all the rest" (
  plan: Plan,
  depth: Depth,
  conditions: Conditions,
) {
  findings = findings_for(survey(plan.tower(), depth).joints() else return, conditions)
  sound =
    findings.readings.filter(reading => reading.state == :closed and not reading.is_crushing())
  for reading in findings.readings {
    rank = row_for(reading).state
    expect rank <= row_for(findings.worst()).state
    if not sound.has(reading) { expect sound.all(other => row_for(other).state < rank) }
  }
}

test "a row never understates how much core or strength a piece uses" (
  plan: Plan,
  depth: Depth,
  conditions: Conditions,
) {
  findings = findings_for(survey(plan.tower(), depth).joints() else return, conditions)
  for reading in findings.readings {
    row = row_for(reading)
    pieces = reading.stances.flat_map(stance => stance.pieces)
    expect pieces.all(piece => piece.core_used <= row.core_used)
    expect (row.strength_used is none) == (reading.state == :outside)
    highest = row.strength_used else continue
    contacts = pieces.flat_map(piece => piece.contacts)
    expect contacts.map(contact => contact.strength_used()).max() == highest
  }
}
