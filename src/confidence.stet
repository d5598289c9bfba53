// The factors that the firm uses at each level of confidence. All of them are in hundredths.

// A percentage.
pub type Confidence = Int where it == 90 or it == 95 or it == 99, "must be 90, 95 or 99"

// E, by which an expected misstatement is multiplied to leave room for its own sampling risk.
pub table expansion(level: Confidence) -> Int {
  90 => 150
  95 => 160
  99 => 190
}

// R(errors). With this many errors in the sample, the small lines may be wrong by R intervals.
pub fn reliability(level: Confidence, errors: Int) -> Int {
  require 0 <= errors <= 10

  reliabilities(level)[errors]
}

// What the error of this rank adds to R, counting from 1. Those after the tenth add the same as it.
pub fn multiplier(level: Confidence, rank: Int) -> Int {
  require rank >= 1
  claim result >= 100

  errors = min(rank, 10)
  reliability(level, errors) - reliability(level, errors - 1)
}

table reliabilities(level: Confidence) -> [Int; 11] {
  90 => [231, 389, 533, 669, 800, 928, 1_054, 1_178, 1_300, 1_421, 1_541]
  95 => [300, 475, 630, 776, 916, 1_052, 1_185, 1_315, 1_444, 1_571, 1_697]
  99 => [461, 664, 841, 1_005, 1_161, 1_311, 1_458, 1_600, 1_741, 1_879, 2_015]
}
