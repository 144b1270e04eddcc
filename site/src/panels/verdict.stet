// Says in a few words how the tower stands.
import icons { Icon }
import ../model/findings { Findings }
import ../model/painting { cleared }
import ../model/silence { silent_joints }
import ../model/survey { Survey }
import ../model/tower { Spot, Tower }
import ../state/desk
import ../wording/quantities { tonnes }
import ../wording/sentences {
  bridge_caution, empty_explanation, empty_headline, explanation, headline, loose_explanation,
  loose_headline, overhang_caution, silence_line, wind_caution,
}

pub view Verdict() {
  <section class="verdict" aria-label="Verdict">
    <div role="status">
      <h2><Headline surveyed={desk.surveyed} findings={desk.findings}/></h2>
      <p>
        if desk.findings is some(findings) {
          {explanation(findings)}
        } else if desk.surveyed is :loose(spots) {
          {loose_explanation(spots, desk.tower)}
        } else {
          {empty_explanation}
        }
      </p>
      if desk.findings is some(findings) {
        <Cautions findings={findings} overhangs={desk.overhangs} bridges={desk.bridges}/>
        <Silence tower={desk.tower} findings={findings}/>
      }
    </div>
    if desk.surveyed is :loose(spots) {
      <button on.click={desk.set_tower(cleared(desk.tower, spots))}>"Remove what's loose"</button>
    }
    if desk.findings is some(findings) { <BaseLoad findings={findings} tower={desk.tower}/> }
  </section>
}

// Names the worst thing that's wrong.
pub view Headline(surveyed: Survey, findings: Findings?) {
  if findings is some(known) {
    words = headline(known)
    match known.worst().trouble() {
      :tipping => <span class="headline outside"><Icon name={icons.octagon_alert}/>{words}</span>
      :crushing => <span class="headline crushing"><Icon name={icons.octagon_alert}/>{words}</span>
      :opening => <span class="headline opening"><Icon name={icons.triangle_alert}/>{words}</span>
      :sound => <span class="headline closed"><Icon name={icons.circle_check}/>{words}</span>
    }
  } else if surveyed is :loose(_) {
    <span class="headline outside"><Icon name={icons.unlink}/>{loose_headline}</span>
  } else {
    <span class="headline">{empty_headline}</span>
  }
}

// What a headline doesn't tell. This goes wherever one is shown.
pub view Cautions(findings: Findings, overhangs: [Spot], bridges: [Spot]) {
  if wind_caution(findings) is some(words) {
    <p class="caution wind"><Icon name={icons.wind}/>{words}</p>
  }
  if overhang_caution(overhangs.size) is some(words) {
    <p class="caution overhangs"><Icon name={icons.ruler}/>{words}</p>
  }
  if bridge_caution(bridges.size) is some(words) {
    <p class="caution bridges"><Icon name={icons.link}/>{words}</p>
  }
}

// What the headline would be if no bell rang.
pub view Silence(tower: Tower, findings: Findings) {
  live silent = silent_joints(tower, desk.depth)

  if silence_line(findings, @silent) is some(words) {
    <p class="caution silence"><Icon name={icons.bell_off}/>{words}</p>
  }
}

// The base load comes from the survey, and the other two are counted from the painting, so that a
// reader can check one against the others.
view BaseLoad(findings: Findings, tower: Tower) {
  <dl class="sum">
    <div><dt>"Masonry"</dt><dd>{tonnes(tower.masonry_weight(desk.depth))}</dd></div>
    <div><dt>"Bells"</dt><dd>{tonnes(tower.bell_weight())}</dd></div>
    <div><dt>"Load at the base"</dt><dd>{tonnes(findings.base().joint.whole.load.weight)}</dd></div>
  </dl>
}
