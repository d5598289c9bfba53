import random
import ./emissions { Kg }
import ./evidence { Assessment }
import ./fixtures { draw_in_order }

// This is what the partner signs on. The inventory has 1,200 lines of 50 kg, of which 76 (6.3%)
// have no evidence, and each draw picks 60 against a materiality of 5%.
test "a material error is called acceptable no more often than the confidence allows" {
  inventory = fixtures.inventory_of(List.filled(1_200, 50))
  terms = Terms { materiality: 3_000, confidence: 95, expected: 0, trivial: 0 }
  var is_missing = List.filled_by(1_200, index => index < 76), rng = random.new(1)
  var reports = List<Report>()
  for _ in 0..20 {
    rng.shuffle(edit is_missing)
    for start in 0..1_000 by 50 {
      draw = draw_in_order(inventory, 1_000, Kg(start))
      outcomes = sampling.select(inventory, draw).map(chosen => {
        assessment = if is_missing[chosen.index] {
          Assessment { faults: [:missing_evidence], supported: 0 }
        } else {
          Assessment { faults: [], supported: 50 }
        }

        Outcome { pick: :sampled(chosen.selection), claimed: 50, assessment }
      })

      reports.push(compile(inventory, 1_000, terms, outcomes, [], Moment.epoch()))
    }
  }

  // Of the 400 draws, over a fifth have a projection that would mislead the partner.
  expect reports.count(issued => issued.projected.overstated < 3_000_000) > 80
  expect reports.count(issued => issued.conclusion?.verdict is not some(:inconclusive | :material))
    <= 20
}
