// How wrong the inventory could be, allowing for sampling risk, and whether the partner can accept
// that. Amounts are grams in an i128, as in misstatements.stet.
import ./confidence { Confidence, multiplier, reliability }
import ./emissions { Emissions }
import ./misstatements { Misstatement }
import ./planning { Materiality }
import ./sampling { Interval }

pub type Verdict = acceptable | inconclusive | material

pub data Conclusion { upper_limit: Misstatement, verdict: Verdict }

// The limit in one direction. `projections` has one amount for each random line, in any order.
pub fn upper_limit(
  level: Confidence,
  interval: Interval,
  small_lines_claim: Emissions,
  found_in_large: i128,
  projections: [i128],
) -> i128 {
  require found_in_large >= 0, every grams in projections { grams >= 0 }
  claim is_limit(result, level, interval, small_lines_claim, found_in_large, projections)
  claim result >= found_in_large + projections.sum()

  ranked = projections.sorted_by(grams => -grams)
  prove is_ranking(ranked, projections)

  // This is in hundredths of a gram, so that only the total is rounded.
  total = 100 * found_in_large
    + min(reliability(level, 0) * interval.units, 100 * small_lines_claim.units)
    + weigh(ranked, level)
  (total + 99) / 100
}

// Returns hundredths of a gram.
fn weigh(largest_first: [i128], level: Confidence) -> i128 {
  claim result == weight_of(largest_first, level)
  claim if every grams in largest_first { grams >= 0 } { result >= 100 * largest_first.sum() }

  var total: i128 = 0
  for index, grams in largest_first {
    invariant total == weight_of(largest_first[..index], level)

    total += grams * multiplier(level, index + 1)
  }

  total
}

pub spec fn is_limit(
  grams: Int,
  level: Confidence,
  interval: Interval,
  small_lines_claim: Emissions,
  found_in_large: Int,
  projections: [Int],
) -> Bool {
  unseen = min(reliability(level, 0) * interval.units, 100 * small_lines_claim.units)
  any ranked: List<i128> {
    is_ranking(ranked, projections)
      and 100 * (grams - 1)
        < 100 * found_in_large + unseen + weight_of(ranked, level)
        <= 100 * grams
  }
}

spec fn is_ranking(ranked: [Int], amounts: [Int]) -> Bool {
  is_permutation(ranked, amounts) and every j in 0..ranked.size {
    every i in 0..j { ranked[i] >= ranked[j] }
  }
}

// So the same projections can only have one limit.
pub proof fn ranking_is_unique(one: [Int], other: [Int], amounts: [Int]) {
  about is_ranking(one, amounts), is_ranking(other, amounts)
  claim if is_ranking(one, amounts) and is_ranking(other, amounts) { identical(one, other) }

  if is_ranking(one, amounts) and is_ranking(other, amounts) {
    permutation_sorted(one, other, (a, b) => a > b)
  }
}

// The kth amount is multiplied by R(k) − R(k − 1), up to the tenth.
spec fn weight_of(ranked: [Int], level: Confidence) -> Int {
  last = ranked.last() else return 0
  k = min(ranked.size, 10)
  weight_of(ranked[..ranked.size - 1], level)
    + last * (reliability(level, k) - reliability(level, k - 1))
}

pub fn verdict(
  materiality: Materiality,
  known: Misstatement,
  projected: Misstatement,
  limit: Misstatement,
) -> Verdict {
  if is_above(known, materiality) or is_above(projected, materiality) { return :material }
  if is_above(limit, materiality) { :inconclusive } else { :acceptable }
}

fn is_above(misstatement: Misstatement, materiality: Materiality) -> Bool {
  max(misstatement.overstated, misstatement.understated) > materiality.units
}
