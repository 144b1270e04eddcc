// Says in a few words how the tower stands.
import icons { Icon }
import ../model/findings { Findings }
import ../model/painting { cleared }
import ../model/tower { Tower }
import ../state/assessment { assessment }
import ../state/desk
import ../wording/quantities { tonnes }
import ../wording/sentences {
  bridge_caution, empty_explanation, empty_headline, explanation, headline, loose_explanation,
  loose_headline, overhang_caution, silence_line, wind_caution,
}

pub view Verdict() {
  <section class="verdict" aria-label="Verdict">
    <div role="status">
      <h2><Headline assessed={desk.assessed}/></h2>
      <p>
        if desk.assessed.findings is some(findings) {
          {explanation(findings)}
        } else if desk.assessed.surveyed is :loose(spots) {
          {loose_explanation(spots, desk.tower)}
        } else {
          {empty_explanation}
        }
      </p>
      <Cautions assessed={desk.assessed}/>
    </div>
    if desk.assessed.surveyed is :loose(spots) {
      <button on.click={desk.set_tower(cleared(desk.tower, spots))}>"Remove what's loose"</button>
    }
    if desk.assessed.findings is some(findings) {
      <BaseLoad findings={findings} tower={desk.tower}/>
    }
  </section>
}

// Names the worst thing that's wrong.
pub view Headline(assessed: assessment) {
  if assessed.findings is some(findings) {
    words = headline(findings)
    match findings.worst().trouble() {
      :tipping => <span class="headline outside"><Icon name={icons.octagon_alert}/>{words}</span>
      :crushing => <span class="headline crushing"><Icon name={icons.octagon_alert}/>{words}</span>
      :opening => <span class="headline opening"><Icon name={icons.triangle_alert}/>{words}</span>
      :sound => <span class="headline closed"><Icon name={icons.circle_check}/>{words}</span>
    }
  } else if assessed.surveyed is :loose(_) {
    <span class="headline outside"><Icon name={icons.unlink}/>{loose_headline}</span>
  } else {
    <span class="headline">{empty_headline}</span>
  }
}

// What a headline doesn't tell. This goes wherever one is shown.
pub view Cautions(assessed: assessment) {
  findings = assessed.findings else return

  if wind_caution(findings) is some(words) {
    <p class="caution wind"><Icon name={icons.wind}/>{words}</p>
  }
  if assessed.marks is some(marks) {
    if overhang_caution(marks.overhangs.size) is some(words) {
      <p class="caution overhangs"><Icon name={icons.ruler}/>{words}</p>
    }
    if bridge_caution(marks.bridges.size) is some(words) {
      <p class="caution bridges"><Icon name={icons.link}/>{words}</p>
    }
  }
  if silence_line(findings, assessed.silent) is some(words) {
    <p class="caution silence"><Icon name={icons.bell_off}/>{words}</p>
  }
}

// The base load comes from the survey, and the other two are counted from the painting, so that a
// reader can check one against the others.
view BaseLoad(findings: Findings, tower: Tower) {
  <dl class="sum">
    <div><dt>"Masonry"</dt><dd>{tonnes(tower.masonry_weight(desk.depth))}</dd></div>
    <div><dt>"Bells"</dt><dd>{tonnes(tower.bell_weight())}</dd></div>
    <div><dt>"Load at the base"</dt><dd>{tonnes(findings.base().joint.whole.load.weight)}</dd></div>
  </dl>
}
