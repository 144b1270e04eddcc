// The figures for one joint.
import icons { Icon }
import ../drawing/joint_diagram { JointDiagram }
import ../model/conditions { Conditions }
import ../model/findings { Findings, PieceReading, Reading }
import ../state/hand
import ../wording/quantities { metres, percent, place_of, sideways, tonnes, tonnes_of_force }

pub view Inspector(findings: Findings) {
  reading = findings.readings.get(hand.inspected_level else return) else return
  (level, piece) = (reading.level(), reading.worst_piece())

  <section class="inspector" id="inspector" aria-label="One joint">
    <header>
      <h2>"Joint {place_of(level)}"</h2>
      <button
        class="ghost small"
        disabled={not hand.has_picked_joint}
        on.click={hand.follow_worst_joint()}
      >
        "Go to worst"
      </button>
      <button
        class="ghost small icon"
        aria-label="Joint below"
        data-tip="Joint below"
        disabled={level == 0}
        on.click={hand.pick_joint(level - 1)}
      >
        <Icon name={icons.chevron_down}/>
      </button>
      <button
        class="ghost small icon"
        aria-label="Joint above"
        data-tip="Joint above"
        disabled={level == findings.readings.size - 1}
        on.click={hand.pick_joint(level + 1)}
      >
        <Icon name={icons.chevron_up}/>
      </button>
    </header>
    <p class="state">
      <StateTags reading={reading}/><span class="position">{piece.position.label}</span>
    </p>
    <JointDiagram piece={piece}/>
    if reading.joint.pieces.size > 1 {
      <p class="note">
        "{reading.joint.pieces.size} separate pieces stand on this joint, and weigh "
        "{tonnes(reading.joint.whole.load.weight)} in all. "
        if piece.bed != reading.joint.whole {
          "These figures are for the worst."
        } else {
          if reading.joint.is_pushed_by_bells() { "In this position, none" } else { "None" }
          " would tip in the full wind by itself, but their combined force is outside the stone. These figures are for them together."
        }
      </p>
    }
    <Figures piece={piece} conditions={findings.conditions}/>
  </section>
}

pub view StateTags(reading: Reading) {
  <span class="tag {reading.state.name}">{reading.state.label}</span>
  if reading.is_crushing() { <span class="tag crushing">"Crushes"</span> }
}

view Figures(piece: PieceReading, conditions: Conditions) {
  (bed, bearing) = (piece.bed, piece.bed.bearing)
  offset = bed.offset(conditions, piece.position)
  core_edge = if offset.total() < 0.0 { bearing.core_left } else { bearing.core_right }
  push = if piece.position != :rest and bed.is_pushed_by_bells() {
    "a push of {tonnes_of_force(F64(bed.load.push) / 2.0)}"
  } else {
    ""
  }

  <dl>
    <Figure
      name="Load above"
      detail="wind {tonnes_of_force(F64(bed.wind_force(conditions).abs()))}"
    >
      {tonnes(bed.load.weight)}
    </Figure>
    <Figure name="Bearing width" detail="{metres(F64(bearing.solid_width()))} of it solid">
      {metres(F64(bearing.right() - bearing.left()))}
    </Figure>
    <Figure
      name="Force off centre"
      detail="core ends at {metres(F64(core_edge - bearing.centre).abs())}"
    >
      {sideways(offset.total())}
    </Figure>
    <Figure name="from shape and decay" class="cause">{sideways(offset.shape)}</Figure>
    <Figure name="from the lean" class="cause">{sideways(offset.lean)}</Figure>
    <Figure name="from the wind" class="cause">{sideways(offset.wind)}</Figure>
    <Figure name="from the ringing" detail={push} class="cause">{sideways(offset.ringing)}</Figure>
    if piece.most_stressed() is some(contact) {
      <Figure name="Open along">{metres(piece.open_width())}</Figure>
      <Figure
        name="Strength used"
        detail="{contact.material.label.lower_ascii()}, {contact.peak().to_fixed(0)} kPa"
      >
        {percent(contact.strength_used())}
      </Figure>
    }
  </dl>
}

view Figure(name: Str, detail: Str = "", children: view(), ...div) {
  <div ...>
    <dt>{name}</dt>
    <dd>
      if not detail.is_empty() { <small>{detail}</small> }
      <span class="value">children()</span>
    </dd>
  </div>
}
