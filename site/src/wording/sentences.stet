// What the verdict and the cards say about a design. It's kept out of their views, so that claims
// can be about what's read.
//
// If you reword a sentence:
// - sentence_proofs.stet quotes the headlines and the line about silent bells.
// - panels/verdict.css keeps room for so many lines of the headline, the explanation and each
//   caution, so that the sliders under them stay put.
// - README.md, the notes in panels/about.stet and the page's tests quote some of them.
import ../model/findings { Findings, findings_for }
import ../model/survey { Joint }
import ../model/tower { Depth, Spot, Tower }
import ../model/work { Work }
import ./quantities { place_of, volume }

pub fn headline(findings: Findings) -> Text {
  spec states = findings.readings.map(reading => reading.joint.state(findings.conditions))
  spec is_crushing = any reading in findings.readings { reading.is_crushing() }
  claim (result == "It would tip over") == states.has(:outside)
  claim (result == "Every joint stays closed")
    == (states.all(state => state == :closed) and not is_crushing)
  claim if is_crushing and not states.has(:outside) {
    result == "{joints(findings.crushing_count())} would crush"
  }

  claim if states.has(:opening) and not is_crushing and not states.has(:outside) {
    result == "{joints(states.count(state => state == :opening))} would start to open"
  }

  match findings.worst().trouble() {
    :tipping => "It would tip over"
    :crushing => "{joints(findings.crushing_count())} would crush"
    :opening => "{joints(findings.count(:opening))} would start to open"
    :sound => "Every joint stays closed"
  }
}

// The sentence under the verdict's headline.
pub fn explanation(findings: Findings) -> Text {
  worst = findings.worst()
  place = place_of(worst.level())
  (outside, opening, crushing) =
    (findings.count(:outside), findings.count(:opening), findings.crushing_count())
  also_opening = if opening > 0 { " {joints(opening)} would start to open." } else { "" }
  also_crushing = if crushing > 0 { " {joints(crushing)} would crush." } else { "" }

  match worst.trouble() {
    :tipping => "The force falls outside the stone at {joints(outside)}. The worst is {place}.{also_opening}{also_crushing}"
    :crushing =>
      "The pressure is more than the masonry can bear. The worst is {place}.{also_opening}"
    :opening => "The force is still on the stone, but has left the core that keeps a joint shut. The worst is {place}."
    :sound =>
      "The force is within the core all the way down. It comes nearest to the core's edge {place}."
  }
}

// These stand in for the headline and the explanation while there are no findings.
pub const empty_headline = "There's no tower yet"
pub const empty_explanation = "Choose a material, and paint from the ground up."
pub const loose_headline = "Not connected to the ground"

pub fn loose_explanation(spots: [Spot], tower: Tower) -> Text {
  "Nothing holds up {loose_things(spots, tower)}, marked in red, so there's no result yet. "
    + "Stone needs masonry under or beside it that reaches the ground, and a bell hangs from such stone."
}

fn loose_things(spots: [Spot], tower: Tower) -> Text {
  cells = spots.count(spot => tower.at(spot).is_masonry())
  bells = spots.count(spot => tower.at(spot).bell is not none)
  var things = List<Text>()
  if cells > 0 { things.push(cells.with_noun("cell", "cells")) }
  if bells > 0 { things.push(bells.with_noun("bell", "bells")) }
  things.join(" and ")
}

// Winds drop, so a verdict that's of a better kind than in still air has this beside it.
pub fn wind_caution(findings: Findings) -> Text? {
  claim if findings.in_still_air() returns still {
    (result is not none) == any calm in still.readings {
      every reading in findings.readings { Int(calm.trouble()) > Int(reading.trouble()) }
    }
  }

  still = try worse_in_still_air(findings)
  "The wind is holding something up. In still air {headline(still).lower_ascii()}."
}

// The findings in still air, if their verdict is of a worse kind.
fn worse_in_still_air(findings: Findings) -> Findings? {
  still = findings.in_still_air()
  if Int(still.worst().trouble()) > Int(findings.worst().trouble()) { still } else { none }
}

// Says whether it would help to stop ringing, given the design's `silent_joints`.
pub fn silence_line(findings: Findings, silent: List<Joint>?) -> Text? {
  found = try silent
  if findings.worst().trouble() == :sound { return none }
  fixed = findings_for(found, findings.conditions)
  line = "With the bells silent, {headline(fixed).lower_ascii()}."
  still = worse_in_still_air(fixed) else return line
  "{line} But the wind is holding the silent tower up. Silent in still air, {headline(still).lower_ascii()}."
}

pub fn overhang_caution(cells: Int) -> Text? {
  if cells == 0 { return none }
  (verb, they) = if cells == 1 { ("overhangs", "it") } else { ("overhang", "they") }
  "{cells.with_noun("cell", "cells")} {verb} by more than 2 m. The model doesn't check whether {they} would snap."
}

pub fn bridge_caution(cells: Int) -> Text? {
  if cells == 0 { return none }
  (verb, them, they) = if cells == 1 { ("bridges", "it", "it") } else { ("bridge", "them", "they") }
  "{cells.with_noun("cell", "cells")} of rubble or weak mortar {verb} a gap. The model takes {them} to hold firm, and doesn't check that {they} would."
}

pub fn work_text(work: Work, depth: Depth) -> Text {
  var items = List<Text>()
  if work.added > 0 { items.push("{volume(work.added, depth)} built") }
  if work.replaced > 0 { items.push("{volume(work.replaced, depth)} replaced") }
  if work.removed > 0 { items.push("{volume(work.removed, depth)} removed") }
  if work.bells_hung > 0 {
    items.push("{work.bells_hung.with_noun("bell", "bells")} hung")
  }

  if work.bells_taken_down > 0 {
    items.push("{work.bells_taken_down.with_noun("bell", "bells")} taken down")
  }

  if work.bells_rehung > 0 {
    items.push("{work.bells_rehung.with_noun("bell", "bells")} rehung")
  }

  if items.is_empty() { "nothing painted yet" } else { items.join(", ") }
}

expect work_text(Work { added: 1, removed: 4, bells_hung: 1, bells_taken_down: 2 }, 1)
  == "0.25 m³ built, 1.00 m³ removed, 1 bell hung, 2 bells taken down"

pub fn joints(count: Int) -> Text { count.with_noun("joint", "joints") }
