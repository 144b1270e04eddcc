// Says in a few words how the tower stands.
import icons { Icon }
import ../model/findings { Findings }
import ../model/painting { cleared }
import ../model/tower { Spot, Tower }
import ../state/desk
import ../words { place_of, tonnes }

pub view Verdict() {
  <section class="verdict" aria-label="Verdict">
    <div role="status">
      if desk.findings is some(findings) {
        <Summary findings={findings}/>
      } else if desk.surveyed is :loose(spots) {
        <Loose spots={spots} tower={desk.tower}/>
      } else {
        <h2>"There's no tower yet"</h2>
        <p>"Choose a material, and paint from the ground up."</p>
      }
    </div>
    if desk.surveyed is :loose(spots) {
      <button on.click={desk.set_tower(cleared(desk.tower, spots))}>"Remove what's loose"</button>
    }
    if desk.findings is some(findings) { <BaseLoad findings={findings} tower={desk.tower}/> }
  </section>
}

view Summary(findings: Findings) {
  worst = findings.worst()
  place = place_of(worst.level())
  (opening, crushing) = (findings.count(:opening), findings.crushing_count())

  if worst.state == :outside {
    <h2 class="outside"><Icon name={icons.octagon_alert}/>"It would tip over"</h2>
    <p>
      "The force falls outside the stone at {joints(findings.count(:outside))}. The worst is {place}."
      if opening > 0 { " Another {opening} would start to open." }
      if crushing > 0 { " Masonry would crush at {joints(crushing)}." }
    </p>
  } else if crushing > 0 {
    <h2 class="crushing"><Icon name={icons.octagon_alert}/>"{joints(crushing)} would crush"</h2>
    <p>
      "The pressure is more than the masonry can bear. The worst is {place}."
      if opening > 0 { " {joints(opening)} would start to open." }
    </p>
  } else if opening > 0 {
    <h2 class="opening">
      <Icon name={icons.triangle_alert}/>"{joints(opening)} would start to open"
    </h2>
    <p>"The force is still on the stone, but has left the core. The worst is {place}."</p>
  } else {
    <h2 class="closed"><Icon name={icons.circle_check}/>"Every joint stays closed"</h2>
    <p>"The force is within the core all the way down. It comes nearest to the edge {place}."</p>
  }
}

fn joints(count: Int) -> Text { count.with_noun("joint", "joints") }

view Loose(spots: [Spot], tower: Tower) {
  <h2 class="outside"><Icon name={icons.unlink}/>"Not connected to the ground"</h2>
  <p>
    "Nothing holds up {loose_things(spots, tower)}, marked in red, so there's no result yet. "
    "Stone needs masonry under or beside it that reaches the ground, and a bell hangs from such stone."
  </p>
}

fn loose_things(spots: [Spot], tower: Tower) -> Text {
  cells = spots.count(spot => tower.at(spot).is_masonry())
  bells = spots.count(spot => tower.at(spot).bell is not none)
  var things = List<Text>()
  if cells > 0 { things.push(cells.with_noun("cell", "cells")) }
  if bells > 0 { things.push(bells.with_noun("bell", "bells")) }
  things.join(" and ")
}

// The base load comes from the survey, and the other two are counted from the painting, so that a
// reader can check one against the others.
view BaseLoad(findings: Findings, tower: Tower) {
  <dl class="sum">
    <div><dt>"Masonry"</dt><dd>{tonnes(tower.masonry_weight())}</dd></div>
    <div><dt>"Bells"</dt><dd>{tonnes(tower.bell_weight())}</dd></div>
    <div><dt>"Load at the base"</dt><dd>{tonnes(findings.base().joint.whole.load.weight)}</dd></div>
  </dl>
}
