// The chance of finding at most this many errors, where `hundredths` / 100 are found on average.
fn poisson_chance(errors: Int, hundredths: Int) -> F64 {
  mean = F64(hundredths) / 100
  var term = (-mean).exp(), chance = 0.0
  for count in 0..=errors {
    chance += term
    term *= mean / F64(count + 1)
  }

  chance
}

// This would find a digit that was copied wrongly.
test "each reliability factor is the Poisson limit, rounded up to a hundredth" {
  (level, errors) = (each(90, 95, 99), each(0..=10))
  (factor, risk) = (reliability(level, errors), F64(100 - level) / 100)
  expect poisson_chance(errors, factor) <= risk < poisson_chance(errors, factor - 1)
}
