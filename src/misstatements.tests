import ./emissions { Kg }
import ./evidence { Fault }
import ./fixtures { draw_in_order, inventory_of }

fn line(pick: Pick, claimed: Emissions, supported: Emissions) -> Outcome {
  faults: List<Fault> = if supported == claimed { [] } else { [:quantity] }
  Outcome { pick, claimed, assessment: Assessment { faults, supported } }
}

test "large lines count as found, random ones for an interval, and extra ones are only known" {
  lines = [
    line(:sampled(:large), 5_000, 4_700),
    line(:sampled(:random), 200, 150),
    line(:sampled(:random), 10, 0),
    line(:sampled(:random), 100, 110),
    line(:extra(1), 900, 0),
    line(:extra(1), 0, 7),
  ]

  expect known(lines, :overstated) == (300 + 50 + 10 + 900) * 1_000
  expect known(lines, :understated) == (10 + 7) * 1_000
  expect projected(lines, 1_000, :overstated) == (300 + 250 + 1_000) * 1_000
  expect projected(lines, 1_000, :understated) == 100 * 1_000
}

test "the worst understatement of the smallest lines is projected exactly" {
  worst = List.filled(50_000, line(:sampled(:random), 0.001, 1_000_000_000_000))
  expect "{projected(worst, 1_000_000_000_000, :understated)}"
    == "49999999999999950000000000000000000"
}

// This is what makes the projection fair, and it ties the picks and the projection together.
test "averaged over all starts, the projection is the inventory's true misstatement" (
  pairs: List<(u8, u8)>,
  step: u8,
) {
  interval = Int(step) + 1
  claims = pairs.map(((claimed, _)) => Int(claimed) + 1)
  inventory = inventory_of(claims)
  var net: i128 = 0, random_picks = 0
  for start in 0..interval {
    sample = sampling.select(inventory, draw_in_order(inventory, Kg(interval), Kg(start)))
    lines = sample.map(
      chosen => line(
        :sampled(chosen.selection),
        Kg(claims[chosen.index]),
        Kg(pairs[chosen.index].1),
      )
    )
    net += projected(lines, Kg(interval), :overstated)
      - projected(lines, Kg(interval), :understated)
    random_picks += sample.count(chosen => chosen.selection is :random)
  }

  // Each random line's projection is rounded by up to half a gram.
  true_grams = (claims.sum() - pairs.sum(((_, supported)) => Int(supported))) * 1_000
  expect 2 * (net - true_grams * interval).abs() <= random_picks
}
