// Proves that ringing never makes anything look better than it would with every bell fixed. Nothing
// here runs.
import ./bearing { contact_at, contacts_settle_the_bearing }
import ./bed { Bed, Position }
import ./conditions { Conditions, Lean, Wind }
import ./findings { findings_for }
import ./hanging { with_way }
import ./loads {
  Total, is_load_above, moment_across, moment_up, push_moment_up, push_of_cell, push_of_course,
  total_above, weight_at, weight_of_course,
}
import ./piece_spec {
  Group, holds_together, is_bed_of_piece, is_masonry_from, is_piece, is_under_a_piece,
  splits_no_neighbours, stands_apart, total_in, weight_in,
}
import ./pressure { is_crushed, is_crushed_in }
import ./survey { Joint, beds_at, is_bed_of, survey }
import ./tolerance { are_closed, are_uncrushed, is_within, lean_tolerance, wind_tolerance }
import ./tower { Course, Depth, Level, Spot, Tower, column_count, level_count }

part proofs/ringing

// `silent` is the tower with every bell fixed, and each of the two has been surveyed.
spec fn are_surveyed(
  tower: Tower,
  silent: Tower,
  depth: Depth,
  ringing: [Joint],
  fixed: [Joint],
) -> Bool {
  is_silenced(tower, silent)
    and survey(tower, depth) is :standing(ringing_joints)
    and identical(ringing_joints[..], ringing)
    and survey(silent, depth) is :standing(fixed_joints)
    and identical(fixed_joints[..], fixed)
}

spec fn is_silenced(tower: Tower, silent: Tower) -> Bool {
  every spot: Spot { silent.at(spot) == with_way(tower.at(spot), :fixed) }
}

// No joint has a better kind of trouble for the ringing.
pub proof fn ringing_mends_no_joint(
  tower: Tower,
  silent: Tower,
  depth: Depth,
  ringing: [Joint],
  fixed: [Joint],
  conditions: Conditions,
) {
  require are_surveyed(tower, silent, depth, ringing, fixed)
  claim if findings_for(ringing, conditions) returns ringing_findings
      and findings_for(fixed, conditions) returns fixed_findings {
    ringing.size == fixed.size and every level, reading in ringing_findings.readings {
      Int(reading.trouble()) >= Int(fixed_findings.readings[level].trouble())
    }
  } by {
    surveys_are_no_better(tower, silent, depth, ringing, fixed, conditions)
  }
}

// No setting is in a green range only because of the ringing.
pub proof fn ringing_widens_no_range(
  tower: Tower,
  silent: Tower,
  depth: Depth,
  ringing: [Joint],
  fixed: [Joint],
  conditions: Conditions,
  lean: Lean,
  wind: Wind,
) {
  require are_surveyed(tower, silent, depth, ringing, fixed)
  claim if lean_tolerance(ringing, conditions) returns ringing_leans
      and lean_tolerance(fixed, conditions) returns fixed_leans
      and is_within(ringing_leans.closed, lean) {
    is_within(fixed_leans.closed, lean)
  } by {
    surveys_are_no_better(tower, silent, depth, ringing, fixed, Conditions { ..conditions, lean })
  }

  claim if wind_tolerance(ringing, conditions) returns ringing_winds
      and wind_tolerance(fixed, conditions) returns fixed_winds
      and is_within(ringing_winds.closed, wind) {
    is_within(fixed_winds.closed, wind)
  } by {
    surveys_are_no_better(tower, silent, depth, ringing, fixed, Conditions { ..conditions, wind })
  }
}
