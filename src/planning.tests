fn widest(materiality: Materiality, level: Confidence, expected: Emissions = 0) -> Interval? {
  Terms { materiality, confidence: level, expected, trivial: 0 }.widest_interval()
}

test "the interval leaves room for what's expected, and is rounded down to the gram" {
  expect widest(4_600, 90, expected: 1_000) == 1_341.991
  expect widest(4_600, 95, expected: 1_000) == 1_000
  expect widest(4_600, 99, expected: 1_000) == 585.683
  expect widest(2, 95) == 0.666

  // Only the result is rounded. Here the room is 4.6 g, and then 4.7 g.
  expect widest(0.016, 99, expected: 0.006) is none
  expect widest(0.018, 99, expected: 0.007) == 0.001
}

test "there's no interval under one gram" {
  expect widest(0.003, 95) == 0.001
  expect widest(0.002, 95) is none
  expect widest(4_600, 95, expected: each(2_875, 2_876, 1_000_000_000_000)) is none
}

expect widest(1_000_000_000_000, 90) == 432_900_432_900.432
