// The figures that a partner receives. They're saved when the report is issued, so that a later
// release can't change them.
import ./emissions { Emissions }
import ./evidence { Assessment }
import ./inventory { Inventory }
import ./misstatements { Examined }
import ./sampling { Interval, Pick }

// In grams.
pub data Misstatement { overstated: i128, understated: i128 }

// What was found in the lines that were picked for one reason.
pub data Tally { examined: Size, errors: Size, missing_evidence: Size, known: Misstatement }

pub data Report {
  large: Tally,
  random: Tally,
  extra: Tally,
  known: Misstatement,
  projected: Misstatement,
  // What all of the lines under the interval claim. The random ones stand for these.
  small_lines_claim: Emissions,
  // No point can fall on these, so the projection says nothing about them.
  lines_claiming_nothing: Size,
  issued_at: Moment,
}

// A picked line, with the assessment in its latest finding.
pub data Outcome { pick: Pick, claimed: Emissions, assessment: Assessment }

pub fn compile(laid: Inventory, interval: Interval, outcomes: [Outcome], now: Moment) -> Report {
  small_lines_claim = laid.lines.sum(line => if line.claimed < interval { line.claimed } else { 0 })
  Report {
    large: tally(outcomes.filter(outcome => outcome.pick is :sampled(:large))),
    random: tally(outcomes.filter(outcome => outcome.pick is :sampled(:random))),
    extra: tally(outcomes.filter(outcome => outcome.pick is :extra(_))),
    known: known_in(outcomes),
    projected: projected_from(outcomes, interval),
    small_lines_claim,
    lines_claiming_nothing: laid.lines.count(line => line.claimed == 0),
    issued_at: now,
  }
}

fn tally(outcomes: [Outcome]) -> Tally {
  Tally {
    examined: outcomes.size,
    errors: outcomes.count(outcome => outcome.assessment.is_error()),
    missing_evidence: outcomes.count(outcome => outcome.assessment.faults.has(:missing_evidence)),
    known: known_in(outcomes),
  }
}

fn amounts(outcomes: [Outcome]) -> List<Examined> {
  outcomes.map(outcome => Examined {
    pick: outcome.pick,
    claimed: outcome.claimed,
    supported: outcome.assessment.supported,
  })
}

fn known_in(outcomes: [Outcome]) -> Misstatement {
  lines = amounts(outcomes)
  Misstatement {
    overstated: misstatements.known(lines, :overstated),
    understated: misstatements.known(lines, :understated),
  }
}

fn projected_from(outcomes: [Outcome], interval: Interval) -> Misstatement {
  lines = amounts(outcomes)
  Misstatement {
    overstated: misstatements.projected(lines, interval, :overstated),
    understated: misstatements.projected(lines, interval, :understated),
  }
}
