// How wrong the inventory could be, allowing for sampling risk, and whether the partner can accept
// that. Amounts are grams in an i128, as in misstatements.stet.
import ./confidence { Confidence, multiplier, reliability }
import ./emissions { Emissions }
import ./misstatements { Misstatement }
import ./planning { Materiality }
import ./sampling { Interval }

pub type Verdict = acceptable | inconclusive | material

pub data Conclusion { upper_limit: Misstatement, verdict: Verdict }

// The limit in one direction. `projections` has one amount for each random line, in any order.
pub fn upper_limit(
  level: Confidence,
  interval: Interval,
  small_lines_claim: Emissions,
  found_in_large: i128,
  projections: [i128],
) -> i128 {
  // This is in hundredths of a gram, so that only the total is rounded.
  total = 100 * found_in_large
    + min(reliability(level, 0) * interval.units, 100 * small_lines_claim.units)
    + weigh(projections.sorted_by(grams => -grams), level)
  (total + 99) / 100
}

// Returns hundredths of a gram.
fn weigh(largest_first: [i128], level: Confidence) -> i128 {
  var total: i128 = 0
  for index, grams in largest_first { total += grams * multiplier(level, index + 1) }
  total
}

pub fn verdict(
  materiality: Materiality,
  known: Misstatement,
  projected: Misstatement,
  limit: Misstatement,
) -> Verdict {
  if is_above(known, materiality) or is_above(projected, materiality) { return :material }
  if is_above(limit, materiality) { :inconclusive } else { :acceptable }
}

fn is_above(misstatement: Misstatement, materiality: Materiality) -> Bool {
  max(misstatement.overstated, misstatement.understated) > materiality.units
}
