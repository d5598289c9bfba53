// The figures that a partner receives. They're saved when the report is issued, so that a later
// release can't change them.
import ./conclusion { Conclusion }
import ./confidence { Confidence }
import ./emissions { Emissions }
import ./inventory { Inventory }
import ./misstatements { Direction, Misstatement, Outcome }
import ./planning { Terms }
import ./sampling { Interval, Selection }

// What was found in the lines that were picked for one reason.
pub data Tally { examined: Size, errors: Size, missing_evidence: Size, known: Misstatement }

// Another audit that may be a second try at the same one. `errors` counts its picked lines whose
// latest finding is an error.
pub data OtherDraw { id: Text, drawn_at: Moment, errors: Size }

pub data Report {
  large: Tally,
  random: Tally,
  extra: Tally,
  known: Misstatement,
  projected: Misstatement,
  // What all of the lines under the interval claim. The random ones stand for these.
  small_lines_claim: Emissions,
  // No point can fall on these, so the projection says nothing about them.
  lines_claiming_nothing: Size,
  issued_at: Moment,
  // It's none in a report from before these were looked for.
  other_draws: List<OtherDraw>? = none,
  // It's none if the draw has no terms.
  conclusion: Conclusion? = none,
}

pub fn compile(
  inventory: Inventory,
  interval: Interval,
  terms: Terms?,
  outcomes: [Outcome],
  take other_draws: List<OtherDraw>,
  now: Moment,
) -> Report {
  claim is_report_of(result, inventory, interval, outcomes) and result.issued_at == now
  claim is_concluded_from(result, interval, terms, outcomes)
  claim is_prudent(result, terms)
  claim result.other_draws == some(other_draws)

  small_lines_claim = sampling.small_lines_claim(inventory, interval)
  (known, projected) = (known_in(outcomes), projected_from(outcomes, interval))
  concluded = terms.map(agreed => {
    upper_limit = Misstatement {
      overstated: limit_from(outcomes, interval, small_lines_claim, agreed.confidence, :overstated),
      understated: limit_from(
        outcomes, interval, small_lines_claim, agreed.confidence, :understated,
      ),
    }

    Conclusion {
      upper_limit,
      verdict: conclusion.verdict(agreed.materiality, known, projected, upper_limit),
    }
  })

  Report {
    large: tally(outcomes.filter(outcome => outcome.pick is :sampled(:large))),
    random: tally(outcomes.filter(outcome => outcome.pick is :sampled(:random))),
    extra: tally(outcomes.filter(outcome => outcome.pick is :extra(_))),
    known,
    projected,
    small_lines_claim,
    lines_claiming_nothing: inventory.lines.count(line => line.claimed == 0),
    issued_at: now,
    other_draws,
    conclusion: concluded,
  }
}

fn tally(outcomes: [Outcome]) -> Tally {
  claim is_tally_of(result, outcomes)

  Tally {
    examined: outcomes.size,
    errors: outcomes.count(outcome => outcome.assessment.is_error()),
    missing_evidence: outcomes.count(outcome => outcome.assessment.faults.has(:missing_evidence)),
    known: known_in(outcomes),
  }
}

fn known_in(outcomes: [Outcome]) -> Misstatement {
  claim is_known_in(result, outcomes)

  Misstatement {
    overstated: misstatements.known(outcomes, :overstated),
    understated: misstatements.known(outcomes, :understated),
  }
}

fn projected_from(outcomes: [Outcome], interval: Interval) -> Misstatement {
  claim is_projected_from(result, outcomes, interval)

  prove every direction: Direction {
    every outcome in outcomes {
      if outcome.pick is :sampled(_) {
        outcome.projected(interval, direction) == grams_projected(outcome, interval, direction)
      }
    }
  }

  Misstatement {
    overstated: misstatements.projected(outcomes, interval, :overstated),
    understated: misstatements.projected(outcomes, interval, :understated),
  }
}

fn limit_from(
  outcomes: [Outcome],
  interval: Interval,
  small_lines_claim: Emissions,
  level: Confidence,
  direction: Direction,
) -> i128 {
  claim is_limit_from(result, outcomes, interval, small_lines_claim, level, direction)
  claim result >= in_sample(outcomes).sum(outcome => grams_projected(outcome, interval, direction))

  large = outcomes.filter(outcome => outcome.pick is :sampled(:large))
  random = outcomes.filter(outcome => outcome.pick is :sampled(:random))
  prove identical(large, of_kind(outcomes, :large))
    and identical(random, of_kind(outcomes, :random))
  proof sample_has_two_kinds(outcomes, interval, direction)

  found_in_large = misstatements.known(large, direction)
  projections = project_each(random, interval, direction)
  conclusion.upper_limit(level, interval, small_lines_claim, found_in_large, projections)
}

fn project_each(random: [Outcome], interval: Interval, direction: Direction) -> List<i128> {
  require every outcome in random { outcome.pick is :sampled(:random) }
  claim result == random.map(outcome => grams_projected(outcome, interval, direction))

  prove every outcome in random {
    outcome.projected(interval, direction) == grams_projected(outcome, interval, direction)
  }

  random.map(outcome => outcome.projected(interval, direction))
}

// What each figure has to be. These definitions share no arithmetic with the code that they check.
pub spec fn is_report_of(
  report: Report,
  inventory: Inventory,
  interval: Interval,
  outcomes: [Outcome],
) -> Bool {
  opaque
  is_tally_of(report.large, outcomes.filter(outcome => outcome.pick is :sampled(:large)))
    and is_tally_of(report.random, outcomes.filter(outcome => outcome.pick is :sampled(:random)))
    and is_tally_of(report.extra, outcomes.filter(outcome => outcome.pick is :extra(_)))
    and is_known_in(report.known, outcomes)
    and is_projected_from(report.projected, outcomes, interval)
    and report.small_lines_claim.units
      == inventory.lines.filter(line => line.claimed < interval).sum(line => line.claimed.units)
    and report.lines_claiming_nothing == inventory.lines.count(line => line.claimed == 0)
}

spec fn is_tally_of(counts: Tally, outcomes: [Outcome]) -> Bool {
  counts.examined == outcomes.size
    and counts.errors == outcomes.count(outcome => not outcome.assessment.faults.is_empty())
    and counts.missing_evidence
      == outcomes.count(outcome => outcome.assessment.faults.has(:missing_evidence))
    and is_known_in(counts.known, outcomes)
}

spec fn is_known_in(known: Misstatement, outcomes: [Outcome]) -> Bool {
  known.overstated == outcomes.sum(outcome => grams_wrong(outcome, :overstated))
    and known.understated == outcomes.sum(outcome => grams_wrong(outcome, :understated))
}

spec fn is_projected_from(
  projected: Misstatement,
  outcomes: [Outcome],
  interval: Interval,
) -> Bool {
  projected.overstated
      == in_sample(outcomes).sum(outcome => grams_projected(outcome, interval, :overstated))
    and projected.understated
      == in_sample(outcomes).sum(outcome => grams_projected(outcome, interval, :understated))
}

spec fn in_sample(outcomes: [Outcome]) -> [Outcome] {
  outcomes.filter(outcome => outcome.pick is :sampled(_))
}

spec fn grams_wrong(outcome: Outcome, direction: Direction) -> Int {
  excess = outcome.claimed.units - outcome.assessment.supported.units
  max(if direction is :overstated { excess } else { -excess }, 0)
}

// A random line's share in error is applied to one interval, and half a gram rounds up.
spec fn grams_projected(outcome: Outcome, interval: Interval, direction: Direction) -> Int {
  (wrong, claimed) = (grams_wrong(outcome, direction), outcome.claimed.units)
  if outcome.pick is :sampled(:random) and claimed > 0 {
    (2 * wrong * interval.units + claimed) / (2 * claimed)
  } else {
    wrong
  }
}

pub spec fn is_concluded_from(
  report: Report,
  interval: Interval,
  terms: Terms?,
  outcomes: [Outcome],
) -> Bool {
  opaque
  agreed = terms else return report.conclusion is none
  Conclusion { upper_limit: limit, verdict } = report.conclusion else return false
  (small, level) = (report.small_lines_claim, agreed.confidence)
  is_material = not (is_within(report.known, agreed) and is_within(report.projected, agreed))
  is_limit_from(limit.overstated, outcomes, interval, small, level, :overstated)
    and is_limit_from(limit.understated, outcomes, interval, small, level, :understated)
    and (verdict is :material) == is_material
    and (verdict is :acceptable) == (not is_material and is_within(limit, agreed))
}

spec fn is_limit_from(
  grams: Int,
  outcomes: [Outcome],
  interval: Interval,
  small_lines_claim: Emissions,
  level: Confidence,
  direction: Direction,
) -> Bool {
  conclusion.is_limit(
    grams,
    level,
    interval,
    small_lines_claim,
    of_kind(outcomes, :large).sum(outcome => grams_wrong(outcome, direction)),
    of_kind(outcomes, :random).map(outcome => grams_projected(outcome, interval, direction)),
  )
}

spec fn of_kind(outcomes: [Outcome], kind: Selection) -> [Outcome] {
  outcomes.filter(outcome => outcome.pick == :sampled(kind))
}

proof fn kinds_are_in_sample(outcomes: [Outcome], kind: Selection) {
  claim identical(of_kind(outcomes, kind), of_kind(in_sample(outcomes), kind))

  if outcomes.size > 0 { kinds_are_in_sample(outcomes[..outcomes.size - 1], kind) }
}

proof fn sample_has_two_kinds(outcomes: [Outcome], interval: Interval, direction: Direction) {
  claim in_sample(outcomes).sum(outcome => grams_projected(outcome, interval, direction))
    == of_kind(outcomes, :large).sum(outcome => grams_wrong(outcome, direction))
      + of_kind(outcomes, :random)
        .map(outcome => grams_projected(outcome, interval, direction))
        .sum()
}

spec fn is_within(total: Misstatement, terms: Terms) -> Bool {
  total.overstated <= terms.materiality.units and total.understated <= terms.materiality.units
}

// A limit is never below its projection, and the partner is never told `acceptable` beside a total
// that's above materiality.
pub spec fn is_prudent(report: Report, terms: Terms?) -> Bool {
  opaque
  Conclusion { upper_limit: limit, verdict } = report.conclusion else return true
  limit.overstated >= report.projected.overstated
    and limit.understated >= report.projected.understated
    and if verdict is :acceptable {
      terms is some(agreed) and is_within(limit, agreed) and is_within(report.known, agreed)
    }
}

// However many extra lines there are, and whatever is found in them, the projection and the limits
// are the same.
pub proof fn extra_lines_never_move_the_projection(
  inventory: Inventory,
  interval: Interval,
  terms: Terms?,
  outcomes: [Outcome],
  others: [Outcome],
  draws: List<OtherDraw>,
  now: Moment,
) {
  require in_sample(outcomes) == in_sample(others)
  claim if compile(inventory, interval, terms, outcomes, draws, now) returns one
      and compile(inventory, interval, terms, others, draws, now) returns other {
    one.projected == other.projected
      and one.conclusion?.upper_limit == other.conclusion?.upper_limit
  }

  prove every kind: Selection { of_kind(outcomes, kind) == of_kind(others, kind) } by {
    kinds_are_in_sample(outcomes, kind)
    kinds_are_in_sample(others, kind)
  }
}
