// Works out a sample's interval from what the partner has to be sure of.
import ./confidence { Confidence, expansion, reliability }
import ./emissions { Emissions, Kg }
import ./inventory { Inventory }
import ./sampling { Interval }

// The largest misstatement that the partner can accept.
pub type Materiality = Emissions where it > 0

pub data Terms {
  materiality: Materiality,
  confidence: Confidence,
  // The misstatement that the auditor expects.
  expected: Emissions,
  // An extra line that's wrong by less than this needn't widen testing again.
  trivial: Emissions,
} where 10 * trivial.units <= materiality.units

// The interval, unless the inventory claims less than this. Returns none if it's under one gram.
pub fn Terms.widest_interval(self) -> Interval? {
  room = 100 * @materiality.units - expansion(@confidence) * @expected.units
  Interval.of(Kg.units(room.floor_div(reliability(@confidence, 0))))
}

// An interval above what the inventory claims might pick nothing, so it's lowered to that claim.
// Returns none if that leaves less than one gram.
pub fn Terms.interval_for(self, claimed: Emissions) -> Interval? {
  claim (result is none) == (claimed == 0 or not @allows(1))
  claim if result is some(interval) { @gives(claimed, interval) }

  Interval.of(min(try @widest_interval(), claimed))
}

// It's the widest interval that the terms allow and that's within the inventory's claim.
pub spec fn Terms.gives(self, claimed: Emissions, interval: Interval) -> Bool {
  interval <= claimed
    and @allows(interval.units)
    and (interval == claimed or not @allows(interval.units + 1))
}

// R(0) intervals and E times the expected misstatement fit within materiality.
spec fn Terms.allows(self, grams: Int) -> Bool {
  hundredths = match @confidence {
    90 => 231 * grams + 150 * @expected.units
    95 => 300 * grams + 160 * @expected.units
    99 => 461 * grams + 190 * @expected.units
  }

  hundredths <= 100 * @materiality.units
}

// How many lines a draw would pick. `random` is an estimate, since the count depends on the start.
pub data Workload { large: Size, random: Size }

pub fn workload(inventory: Inventory, interval: Interval) -> Workload {
  Workload {
    large: inventory.lines.count(line => line.claimed >= interval),
    random: sampling.small_lines_claim(inventory, interval).units.ceil_div(interval.units),
  }
}
