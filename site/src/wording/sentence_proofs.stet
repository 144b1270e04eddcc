// Proves that what sentences.stet says never reassures falsely. Nothing here runs. The claims spell
// out the words that they're about, so a sentence that's reworded there has to be reworded here.
import ../model/bed { Position, falls_in_core }
import ../model/conditions { Conditions, Lean, Wind }
import ../model/findings { Findings, findings_for }
import ../model/hanging { with_every_way }
import ../model/pressure { is_crushed }
import ../model/silence { has_a_ringing_bell, silent_joints }
import ../model/survey { Joint, survey }
import ../model/tolerance { are_closed, are_uncrushed, is_within, lean_tolerance, wind_tolerance }
import ../model/tower { Depth, Spot, Tower }
import ./sentences { headline, silence_line, wind_caution }

// A committee is never told that all is well while any course has a piece whose force has left its
// core, in any position.
pub proof fn never_reassures_falsely(
  tower: Tower,
  depth: Depth,
  conditions: Conditions,
  spot: Spot,
) {
  require tower.at(spot).is_masonry()
  claim if survey(tower, depth) returns :standing(found)
      and findings_for(found, conditions) returns findings {
    if headline(findings) returns words and words == "Every joint stays closed" {
      spot.level < found.size and every piece in found[spot.level].pieces {
        every position: Position { falls_in_core(piece, conditions, position) }
      }
    }
  }
}

// Each slider's setting is in its green range just when the verdict says that all is well.
pub proof fn green_agrees_with_the_verdict(
  found: [Joint],
  conditions: Conditions,
  lean: Lean,
  wind: Wind,
) {
  claim if lean_tolerance(found, conditions) returns leans
      and findings_for(found, Conditions { ..conditions, lean }) returns findings
      and headline(findings) returns words {
    is_within(leans.closed, lean) == (words == "Every joint stays closed")
  } by {
    headline_is_for_every_joint(found, Conditions { ..conditions, lean })
  }

  claim if wind_tolerance(found, conditions) returns winds
      and findings_for(found, Conditions { ..conditions, wind }) returns findings
      and headline(findings) returns words {
    is_within(winds.closed, wind) == (words == "Every joint stays closed")
  } by {
    // The range speaks of every joint, and so does the headline.
    headline_is_for_every_joint(found, Conditions { ..conditions, wind })
  }
}

proof fn headline_is_for_every_joint(found: [Joint], conditions: Conditions) {
  claim if findings_for(found, conditions) returns findings and headline(findings) returns words {
    (words == "Every joint stays closed")
      == (are_closed(found, conditions) and are_uncrushed(found, conditions))
  }
}

// If there's no such caution, the wind can drop without anything tipping that the headline didn't
// tell of, and without anything opening or crushing if it said that all is well.
pub proof fn never_leans_on_the_wind_unsaid(findings: Findings, level: Int) {
  require 0 <= level < findings.readings.size

  spec joint = findings.readings[level].joint
  spec calm = Conditions { lean: findings.conditions.lean, wind: 0 }
  claim if wind_caution(findings) returns caution
      and caution is none
      and headline(findings) returns words {
    (words == "It would tip over" or joint.state(calm) != :outside)
      and if words == "Every joint stays closed" {
        joint.state(calm) == :closed and every bed in joint.pieces { not is_crushed(bed, calm) }
      }
  }
}

// The line is there just when a bell rings and all isn't well, and it gives the headline that the
// design gets once All bells is set to Fixed. It goes on just when that would bring the wind's
// caution.
pub proof fn silence_line_has_the_fixed_headline(
  tower: Tower,
  depth: Depth,
  conditions: Conditions,
) {
  claim if survey(tower, depth) returns :standing(found)
      and findings_for(found, conditions) returns findings
      and headline(findings) returns words
      and silent_joints(tower, depth) returns silent
      and silence_line(findings, silent) returns line {
    (line is not none) == (has_a_ringing_bell(tower) and words != "Every joint stays closed")
      and if line is some(said) {
        survey(with_every_way(tower, :fixed), depth) is :standing(fixed)
          and speaks_for(said, findings_for(fixed, conditions))
      }
  }
}

spec fn speaks_for(line: Str, fixed: Findings) -> Bool {
  (windy, still) = (headline(fixed).lower_ascii(), headline(fixed.in_still_air()).lower_ascii())
  if wind_caution(fixed) is none {
    line == "With the bells silent, {windy}."
  } else {
    line
      == "With the bells silent, {windy}. But the wind is holding the silent tower up. Silent in still air, {still}."
  }
}

// A committee is never told that silence would cure a tower that would still open, crush or tip.
pub proof fn silence_is_no_false_cure(findings: Findings, silent: List<Joint>) {
  claim if silence_line(findings, silent) returns line
      and line is some(said)
      and said.starts_with("With the bells silent, every joint stays closed.") {
    are_closed(silent, findings.conditions) and are_uncrushed(silent, findings.conditions)
  } by {
    headline_is_for_every_joint(silent, findings.conditions)
    no_bad_headline_begins_like_the_good_one(findings_for(silent, findings.conditions))
  }
}

// The claim above goes by how the line begins, so it has to rule out that another headline, once
// it's in lower case, also begins "every joint stays closed". The first letter is the easiest way
// for the prover to tell them apart. If a headline ever begins with an E, compare more letters.
proof fn no_bad_headline_begins_like_the_good_one(findings: Findings) {
  claim if headline(findings) returns words and words != "Every joint stays closed" {
    words.size > 0 and words.lower_ascii()[0] != 'e'
  }
}

// If a joint of the silent tower would be in a worse kind of trouble in still air than any is in
// this wind, the line ends by saying how that tower would stand then.
pub proof fn silence_never_leans_on_the_wind_unsaid(findings: Findings, silent: List<Joint>) {
  claim if silence_line(findings, silent) returns line
      and line is some(said)
      and findings_for(silent, findings.conditions) returns windy
      and windy.in_still_air() returns still {
    every calm in still.readings {
      if windy.readings.all(reading => Int(calm.trouble()) > Int(reading.trouble())) {
        said.ends_with("Silent in still air, {headline(still).lower_ascii()}.")
      }
    }
  }
}
