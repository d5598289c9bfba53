test "the largest projection gets the largest multiplier, wherever it comes" {
  projections: List<i128> = each([500_000, 200_000, 0], [0, 200_000, 500_000])
  expect upper_limit(95, 1_000, 10_000, 415_000, projections) == 4_600_000
}

test "projections after the tenth use the tenth's multiplier" {
  (level, grams) =
    each((90, 15_410 + 2 * 1_200), (95, 16_970 + 2 * 1_260), (99, 20_150 + 2 * 1_360))
  expect upper_limit(level, 1, 12, 0, List.filled(12, i128(1_000))) == grams
}

test "only the total is rounded, and it's rounded up" {
  expect upper_limit(90, 0.001, 1, 0, []) == 3            // 2.31
  expect upper_limit(90, 0.001, 1, 0, [1]) == 4           // 3.89
  expect upper_limit(90, 0.001, 1, 0, [1, 1, 1, 1]) == 8  // 8.00
}

test "the small lines' claim caps the allowance for unseen errors, but not the projections" {
  expect upper_limit(95, 1_000, 0, 7, []) == 7
  expect upper_limit(95, 1_000, 1_000, 0, [1_000_000]) == 2_750_000
}

test "the worst understatement of the smallest lines has an exact limit" {
  worst = List.filled(50_000, i128(1_000_000_000_000_000) * 1_000_000_000_000_000)
  expect "{upper_limit(99, 1_000_000_000_000, 1_000_000_000_000, 0, worst)}"
    == "68001940000000000001000000000000000"
}

test "a verdict takes each direction by itself, and materiality itself is acceptable" {
  at = Misstatement { overstated: 1_000, understated: 1_000 }
  above = each(Misstatement { ..at, overstated: 1_001 }, Misstatement { ..at, understated: 1_001 })
  expect verdict(1, known: at, projected: at, limit: at) == :acceptable
  expect verdict(1, known: at, projected: at, limit: above) == :inconclusive
  expect verdict(1, known: at, projected: above, limit: above) == :material
  expect verdict(1, known: above, projected: at, limit: at) == :material
}
