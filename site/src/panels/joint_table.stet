// Lists every joint of the design that's shown.
import fields
import extra/data_table
import ../model/findings { Findings, Reading }
import ../state/desk
import ../state/hand
import ../wording/quantities { height_of, metres, percent, percent_or_dash, sideways, tonnes }
import ./inspector { StateTags }

// A row keeps its figures as numbers, so that its columns sort by them.
data JointRow {
  level: Int,
  load: Int,
  width: Int,
  offset: F64,
  core_used: F64,
  strength_used: F64?,
  state: Int,
}

JointRow is fields.Fields

// The note under the table says what each figure is for, where bells ring or pieces stand apart.
fn row_for(reading: Reading) -> JointRow {
  piece = reading.worst_piece()
  JointRow {
    level: reading.level(),
    load: reading.joint.whole.load.weight,
    width: piece.bed.bearing.right() - piece.bed.bearing.left(),
    offset: piece.force_at - F64(piece.bed.bearing.centre),
    core_used: reading.core_used(),
    strength_used: reading.strength_used(),
    state: Int(reading.trouble()),
  }
}

pub view JointTable() {
  var is_open = false

  findings = desk.assessed.findings else return

  <section class="chapter">
    <hgroup>
      <h2>"Every joint"</h2>
      <p>"The figures behind the drawing, for “{desk.study.designs[desk.study.shown].name}”."</p>
    </hgroup>
    <button aria-expanded={@is_open} on.click={@is_open = not @is_open}>
      if @is_open { "Hide the table" } else { "Show the table" }
    </button>
    if @is_open { <Rows findings={findings}/> }
  </section>
}

view Rows(findings: Findings) {
  live columns = [
    data_table.column("level", "Height"),
    data_table.column("load", "Load above", numeric: true),
    data_table.column("width", "Bearing width", numeric: true),
    data_table.column("offset", "Force off centre", numeric: true),
    data_table.column("core_used", "Core used", numeric: true),
    data_table.column("strength_used", "Strength used", numeric: true),
    data_table.column("state", "State"),
  ]
  live rows = findings.readings.map(reading => row_for(reading))
  live table =
    data_table.table(@rows, row => "{row.level}", @columns, default_sort: "level", is_paged: false)

  <data_table.Table table={@table} label="Joints" class="joints" cards={false}>
    view cell(row, field) {
      match field {
        "level" => <button class="link" on.click={inspect(row.level)}>
          {height_of(row.level)}
        </button>
        "load" => "{tonnes(row.load)}"
        "width" => "{metres(F64(row.width))}"
        "offset" => "{sideways(row.offset)}"
        "core_used" => "{percent(row.core_used)}"
        "strength_used" => "{percent_or_dash(row.strength_used)}"
        else => if findings.readings.get(row.level) is some(reading) {
          <StateTags reading={reading}/>
        }
      }
    }
  </data_table.Table>
  if findings.base().joint.is_pushed_by_bells() {
    <p class="muted">
      "Where bells ring above a joint, the force is for its worst position, and the core and the strength used are the highest of the three."
    </p>
  }
  if findings.readings.any(reading => reading.joint.pieces.size > 1) {
    <p class="muted">
      "Where separate pieces stand on a joint, the load is their total, and the core and the strength used are the highest found there. "
      "The width and the force are for the worst, or for them together if only their combined force is outside the stone."
    </p>
  }
}

fn inspect(level: Int) {
  hand.pick_joint(level)
  Window.scroll_into_view("inspector")
}
