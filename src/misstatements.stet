// Adds up the misstatements that were found, and projects them onto the whole inventory.
//
// Totals are grams in an i128, since a tiny line that's badly understated projects to far more
// than an Int holds.
import ./emissions { Emissions }
import ./sampling { Interval, Pick }

// A picked line whose evidence has been assessed.
pub data Examined { pick: Pick, claimed: Emissions, supported: Emissions }
  where claimed > 0 or pick is not :sampled(:random)

// The two are kept apart, so that errors which cancel out can still be seen.
pub type Direction = overstated | understated

// In grams.
pub data Misstatement { overstated: i128, understated: i128 }

// By how many grams the line is wrong in that direction.
fn Examined.misstated(self, direction: Direction) -> Int {
  claim (result != 0)
    == if direction is :overstated { @claimed > @supported } else { @claimed < @supported }
  claim result == 0 or result == (@claimed - @supported).units.abs()

  match direction {
    :overstated => max(@claimed.units - @supported.units, 0)
    :understated => max(@supported.units - @claimed.units, 0)
  }
}

// What was actually found, in all of the lines that are given.
pub fn known(lines: [Examined], direction: Direction) -> i128 {
  claim result == lines.sum(line => line.misstated(direction))

  lines.sum(line => i128(line.misstated(direction)))
}

// The estimate for the whole inventory. It includes what was found in the large and random lines.
pub fn projected(lines: [Examined], interval: Interval, direction: Direction) -> i128 {
  claim result == lines
    .filter(line => line.pick is not :extra(_))
    .sum(line => line.projected(interval, direction))

  lines.sum(line => line.projected(interval, direction))
}

pub fn Examined.projected(self, interval: Interval, direction: Direction) -> i128 {
  claim if @pick is :sampled(:large) { result == @misstated(direction) }

  // A random line's share in error is applied to a whole interval, to the nearest gram.
  claim if @pick is :sampled(:random) {
    2 * (result * @claimed.units - @misstated(direction) * interval.units).abs() <= @claimed.units
  }

  // Projecting never makes an error in the sample look smaller than it is.
  claim if @pick is :sampled(_) and (@pick is :sampled(:large) or @claimed < interval) {
    result >= @misstated(direction)
  }

  // A random line that has no evidence counts for exactly one interval.
  claim if @pick is :sampled(:random) and @supported == 0 and direction is :overstated {
    result == interval.units
  }

  match @pick {
    :sampled(:large) => @misstated(direction)
    :sampled(:random) =>
      (i128(@misstated(direction)) * interval.units + @claimed.units / 2) / @claimed.units
    // It was picked because an error was likely, so it says nothing about the other lines.
    :extra(_) => 0
  }
}
