// Says in a few words how the tower stands.
import icons { Icon }
import ../model/findings { Findings }
import ../model/painting { cleared }
import ../model/silence { silent_joints }
import ../model/survey { Survey }
import ../model/tower { Spot, Tower }
import ../state/desk
import ../wording {
  bridge_caution, explanation, headline, overhang_caution, silence_line, wind_caution,
}
import ../words { tonnes }

pub view Verdict() {
  <section class="verdict" aria-label="Verdict">
    <div role="status">
      <h2><Headline surveyed={desk.surveyed} findings={desk.findings}/></h2>
      <p>
        if desk.findings is some(findings) {
          {explanation(findings)}
        } else if desk.surveyed is :loose(spots) {
          "Nothing holds up {loose_things(spots, desk.tower)}, marked in red, so there's no result yet. "
          "Stone needs masonry under or beside it that reaches the ground, and a bell hangs from such stone."
        } else {
          "Choose a material, and paint from the ground up."
        }
      </p>
      if desk.findings is some(findings) {
        <Cautions findings={findings} overhangs={desk.overhangs} bridges={desk.bridges}/>
        <Silence tower={desk.tower} findings={findings}/>
      }
    </div>
    if desk.surveyed is :loose(spots) {
      <button on.click={desk.set_tower(cleared(desk.tower, spots))}>"Remove what's loose"</button>
    }
    if desk.findings is some(findings) { <BaseLoad findings={findings} tower={desk.tower}/> }
  </section>
}

// Names the worst thing that's wrong.
pub view Headline(surveyed: Survey, findings: Findings?) {
  if findings is some(known) {
    words = headline(known)
    match known.worst().trouble() {
      :tipping => <span class="headline outside"><Icon name={icons.octagon_alert}/>{words}</span>
      :crushing => <span class="headline crushing"><Icon name={icons.octagon_alert}/>{words}</span>
      :opening => <span class="headline opening"><Icon name={icons.triangle_alert}/>{words}</span>
      :sound => <span class="headline closed"><Icon name={icons.circle_check}/>{words}</span>
    }
  } else if surveyed is :loose(_) {
    <span class="headline outside"><Icon name={icons.unlink}/>"Not connected to the ground"</span>
  } else {
    <span class="headline">"There's no tower yet"</span>
  }
}

// What a headline doesn't tell. This goes wherever one is shown.
pub view Cautions(findings: Findings, overhangs: [Spot], bridges: [Spot]) {
  if wind_caution(findings) is some(words) {
    <p class="caution wind"><Icon name={icons.wind}/>{words}</p>
  }
  if overhang_caution(overhangs.size) is some(words) {
    <p class="caution overhangs"><Icon name={icons.ruler}/>{words}</p>
  }
  if bridge_caution(bridges.size) is some(words) {
    <p class="caution bridges"><Icon name={icons.link}/>{words}</p>
  }
}

// What the headline would be if no bell rang.
pub view Silence(tower: Tower, findings: Findings) {
  live silent = silent_joints(tower, desk.depth)

  if silence_line(findings, @silent) is some(words) {
    <p class="caution silence"><Icon name={icons.bell_off}/>{words}</p>
  }
}

fn loose_things(spots: [Spot], tower: Tower) -> Text {
  cells = spots.count(spot => tower.at(spot).is_masonry())
  bells = spots.count(spot => tower.at(spot).bell is not none)
  var things = List<Text>()
  if cells > 0 { things.push(cells.with_noun("cell", "cells")) }
  if bells > 0 { things.push(bells.with_noun("bell", "bells")) }
  things.join(" and ")
}

// The base load comes from the survey, and the other two are counted from the painting, so that a
// reader can check one against the others.
view BaseLoad(findings: Findings, tower: Tower) {
  <dl class="sum">
    <div><dt>"Masonry"</dt><dd>{tonnes(tower.masonry_weight(desk.depth))}</dd></div>
    <div><dt>"Bells"</dt><dd>{tonnes(tower.bell_weight())}</dd></div>
    <div><dt>"Load at the base"</dt><dd>{tonnes(findings.base().joint.whole.load.weight)}</dd></div>
  </dl>
}
