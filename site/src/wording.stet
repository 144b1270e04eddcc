// The verdict's words. They're kept out of its view, so that claims can be about what's read.
import ./model/bed { Position, falls_in_core }
import ./model/conditions { Conditions, Lean, Wind }
import ./model/findings { Findings, findings_for }
import ./model/hanging { with_every_way }
import ./model/pressure { is_crushed }
import ./model/silence { has_a_ringing_bell, silent_joints }
import ./model/survey { Joint, survey }
import ./model/tolerance { are_closed, are_uncrushed, is_within, lean_tolerance, wind_tolerance }
import ./model/tower { Depth, Spot, Tower }
import ./words { place_of }

pub fn headline(findings: Findings) -> Text {
  spec states = findings.readings.map(reading => reading.joint.state(findings.conditions))
  spec is_crushing = any reading in findings.readings { reading.is_crushing() }
  claim (result == "It would tip over") == states.has(:outside)
  claim (result == "Every joint stays closed")
    == (states.all(state => state == :closed) and not is_crushing)
  claim if is_crushing and not states.has(:outside) {
    result == "{joints(findings.crushing_count())} would crush"
  }

  claim if states.has(:opening) and not is_crushing and not states.has(:outside) {
    result == "{joints(states.count(state => state == :opening))} would start to open"
  }

  match findings.worst().trouble() {
    :tipping => "It would tip over"
    :crushing => "{joints(findings.crushing_count())} would crush"
    :opening => "{joints(findings.count(:opening))} would start to open"
    :sound => "Every joint stays closed"
  }
}

// A committee is never told that all is well while any course has a piece whose force has left its
// core, in any position.
pub proof fn never_reassures_falsely(
  tower: Tower,
  depth: Depth,
  conditions: Conditions,
  spot: Spot,
) {
  require tower.at(spot).is_masonry()
  claim if survey(tower, depth) returns :standing(found)
      and findings_for(found, conditions) returns findings {
    if headline(findings) returns words and words == "Every joint stays closed" {
      spot.level < found.size and every piece in found[spot.level].pieces {
        every position: Position { falls_in_core(piece, conditions, position) }
      }
    }
  }
}

// Each slider's setting is in its green range just when the verdict says that all is well.
pub proof fn green_agrees_with_the_verdict(
  found: [Joint],
  conditions: Conditions,
  lean: Lean,
  wind: Wind,
) {
  claim if lean_tolerance(found, conditions) returns leans
      and findings_for(found, Conditions { ..conditions, lean }) returns findings
      and headline(findings) returns words {
    is_within(leans.closed, lean) == (words == "Every joint stays closed")
  } by {
    headline_is_for_every_joint(found, Conditions { ..conditions, lean })
  }

  claim if wind_tolerance(found, conditions) returns winds
      and findings_for(found, Conditions { ..conditions, wind }) returns findings
      and headline(findings) returns words {
    is_within(winds.closed, wind) == (words == "Every joint stays closed")
  } by {
    headline_is_for_every_joint(found, Conditions { ..conditions, wind })
  }
}

proof fn headline_is_for_every_joint(found: [Joint], conditions: Conditions) {
  claim if findings_for(found, conditions) returns findings and headline(findings) returns words {
    (words == "Every joint stays closed")
      == (are_closed(found, conditions) and are_uncrushed(found, conditions))
  }
}

// Winds drop, so a verdict that's of a better kind than in still air has this beside it.
pub fn wind_caution(findings: Findings) -> Text? {
  claim if findings.in_still_air() returns still {
    (result is not none) == any calm in still.readings {
      every reading in findings.readings { Int(calm.trouble()) > Int(reading.trouble()) }
    }
  }

  still = try worse_in_still_air(findings)
  "The wind is holding something up. In still air {headline(still).lower_ascii()}."
}

// The findings in still air, if their verdict is of a worse kind.
fn worse_in_still_air(findings: Findings) -> Findings? {
  still = findings.in_still_air()
  if Int(still.worst().trouble()) > Int(findings.worst().trouble()) { still } else { none }
}

// If there's no such caution, the wind can drop without anything tipping that the headline didn't
// tell of, and without anything opening or crushing if it said that all is well.
pub proof fn never_leans_on_the_wind_unsaid(findings: Findings, level: Int) {
  require 0 <= level < findings.readings.size

  spec joint = findings.readings[level].joint
  spec calm = Conditions { lean: findings.conditions.lean, wind: 0 }
  claim if wind_caution(findings) returns caution
      and caution is none
      and headline(findings) returns words {
    (words == "It would tip over" or joint.state(calm) != :outside)
      and if words == "Every joint stays closed" {
        joint.state(calm) == :closed and every bed in joint.pieces { not is_crushed(bed, calm) }
      }
  }
}

// Says whether it would help to stop ringing, given the design's `silent_joints`.
pub fn silence_line(findings: Findings, silent: List<Joint>?) -> Text? {
  found = try silent
  if findings.worst().trouble() == :sound { return none }
  fixed = findings_for(found, findings.conditions)
  line = "With the bells silent, {headline(fixed).lower_ascii()}."
  still = worse_in_still_air(fixed) else return line
  "{line} But the wind is holding the silent tower up. Silent in still air, {headline(still).lower_ascii()}."
}

// The line is there just when a bell rings and all isn't well, and it gives the headline that the
// design gets once All bells is set to Fixed. It goes on just when that would bring the wind's
// caution.
pub proof fn silence_line_has_the_fixed_headline(
  tower: Tower,
  depth: Depth,
  conditions: Conditions,
) {
  claim if survey(tower, depth) returns :standing(found)
      and findings_for(found, conditions) returns findings
      and headline(findings) returns words
      and silent_joints(tower, depth) returns silent
      and silence_line(findings, silent) returns line {
    (line is not none) == (has_a_ringing_bell(tower) and words != "Every joint stays closed")
      and if line is some(said) {
        survey(with_every_way(tower, :fixed), depth) is :standing(fixed)
          and speaks_for(said, findings_for(fixed, conditions))
      }
  }
}

spec fn speaks_for(line: Str, fixed: Findings) -> Bool {
  (windy, still) = (headline(fixed).lower_ascii(), headline(fixed.in_still_air()).lower_ascii())
  if wind_caution(fixed) is none {
    line == "With the bells silent, {windy}."
  } else {
    line
      == "With the bells silent, {windy}. But the wind is holding the silent tower up. Silent in still air, {still}."
  }
}

// A committee is never told that silence would cure a tower that would still open, crush or tip.
pub proof fn silence_is_no_false_cure(findings: Findings, silent: List<Joint>) {
  claim if silence_line(findings, silent) returns line
      and line is some(said)
      and said.starts_with("With the bells silent, every joint stays closed.") {
    are_closed(silent, findings.conditions) and are_uncrushed(silent, findings.conditions)
  } by {
    headline_is_for_every_joint(silent, findings.conditions)
    only_one_headline_begins_with_e(findings_for(silent, findings.conditions))
  }
}

// If a joint of the silent tower would be in a worse kind of trouble in still air than any is in
// this wind, the line ends by saying how that tower would stand then.
pub proof fn silence_never_leans_on_the_wind_unsaid(findings: Findings, silent: List<Joint>) {
  claim if silence_line(findings, silent) returns line
      and line is some(said)
      and findings_for(silent, findings.conditions) returns windy
      and windy.in_still_air() returns still {
    every calm in still.readings {
      if windy.readings.all(reading => Int(calm.trouble()) > Int(reading.trouble())) {
        said.ends_with("Silent in still air, {headline(still).lower_ascii()}.")
      }
    }
  }
}

proof fn only_one_headline_begins_with_e(findings: Findings) {
  claim if headline(findings) returns words and words != "Every joint stays closed" {
    words.size > 0 and words.lower_ascii()[0] != 'e'
  }
}

pub fn overhang_caution(cells: Int) -> Text? {
  if cells == 0 { return none }
  (verb, they) = if cells == 1 { ("overhangs", "it") } else { ("overhang", "they") }
  "{cells.with_noun("cell", "cells")} {verb} by more than 2 m. The model doesn't check whether {they} would snap."
}

pub fn bridge_caution(cells: Int) -> Text? {
  if cells == 0 { return none }
  (verb, them, they) = if cells == 1 { ("bridges", "it", "it") } else { ("bridge", "them", "they") }
  "{cells.with_noun("cell", "cells")} of rubble or weak mortar {verb} a gap. The model takes {them} to hold firm, and doesn't check that {they} would."
}

pub fn explanation(findings: Findings) -> Text {
  worst = findings.worst()
  place = place_of(worst.level())
  (outside, opening, crushing) =
    (findings.count(:outside), findings.count(:opening), findings.crushing_count())
  also_opening = if opening > 0 { " {joints(opening)} would start to open." } else { "" }
  also_crushing = if crushing > 0 { " {joints(crushing)} would crush." } else { "" }

  match worst.trouble() {
    :tipping => "The force falls outside the stone at {joints(outside)}. The worst is {place}.{also_opening}{also_crushing}"
    :crushing =>
      "The pressure is more than the masonry can bear. The worst is {place}.{also_opening}"
    :opening => "The force is still on the stone, but has left the core that keeps a joint shut. The worst is {place}."
    :sound =>
      "The force is within the core all the way down. It comes nearest to the core's edge {place}."
  }
}

pub fn joints(count: Int) -> Text { count.with_noun("joint", "joints") }
