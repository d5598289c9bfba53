// Adds up the misstatements that were found, and projects them onto the whole inventory.
//
// Totals are grams in an i128, since a tiny line that's badly understated projects to far more
// than an Int holds.
import ./emissions { Emissions }
import ./evidence { Assessment }
import ./sampling { Interval, Pick }

// A picked line, with the assessment in its latest finding.
pub data Outcome { pick: Pick, claimed: Emissions, assessment: Assessment }
  where claimed > 0 or pick is not :sampled(:random)

// The two are kept apart, so that errors which cancel out can still be seen.
pub type Direction = overstated | understated

// In grams.
pub data Misstatement { overstated: i128, understated: i128 }

// By how many grams the line is wrong in that direction.
fn Outcome.misstated(self, direction: Direction) -> Int {
  claim (result != 0)
    == if direction is :overstated {
      @claimed > @assessment.supported
    } else {
      @claimed < @assessment.supported
    }

  claim result == 0 or result == (@claimed - @assessment.supported).units.abs()

  match direction {
    :overstated => max(@claimed.units - @assessment.supported.units, 0)
    :understated => max(@assessment.supported.units - @claimed.units, 0)
  }
}

// What was actually found, in all of the lines that are given.
pub fn known(outcomes: [Outcome], direction: Direction) -> i128 {
  claim result == outcomes.sum(outcome => outcome.misstated(direction))

  outcomes.sum(outcome => i128(outcome.misstated(direction)))
}

// The estimate for the whole inventory. It includes what was found in the large and random lines.
pub fn projected(outcomes: [Outcome], interval: Interval, direction: Direction) -> i128 {
  claim result == outcomes
    .filter(outcome => outcome.pick is not :extra(_))
    .sum(outcome => outcome.projected(interval, direction))

  outcomes.sum(outcome => outcome.projected(interval, direction))
}

pub fn Outcome.projected(self, interval: Interval, direction: Direction) -> i128 {
  claim if @pick is :sampled(:large) { result == @misstated(direction) }

  // A random line's share in error is applied to a whole interval, to the nearest gram.
  claim if @pick is :sampled(:random) {
    2 * (result * @claimed.units - @misstated(direction) * interval.units).abs() <= @claimed.units
  }

  // Projecting never makes an error in the sample look smaller than it is.
  claim if @pick is :sampled(_) and (@pick is :sampled(:large) or @claimed < interval) {
    result >= @misstated(direction)
  }

  // A random line that has no evidence counts for exactly one interval.
  claim if @pick is :sampled(:random) and @assessment.supported == 0 and direction is :overstated {
    result == interval.units
  }

  match @pick {
    :sampled(:large) => @misstated(direction)
    :sampled(:random) =>
      (i128(@misstated(direction)) * interval.units + @claimed.units / 2) / @claimed.units
    // It was picked because an error was likely, so it says nothing about the other lines.
    :extra(_) => 0
  }
}
