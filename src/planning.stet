// Works out a sample's interval from what the partner has to be sure of.
import ./confidence { Confidence, expansion, reliability }
import ./emissions { Emissions, Kg }
import ./inventory { Inventory }
import ./sampling { Interval }

// The largest misstatement that the partner can accept.
pub type Materiality = Emissions where it > 0

pub data Terms {
  materiality: Materiality,
  confidence: Confidence,
  // The misstatement that the auditor expects.
  expected: Emissions,
  // An extra line that's wrong by less than this needn't widen testing again.
  trivial: Emissions,
} where 10 * trivial.units <= materiality.units

// The interval, unless the inventory claims less than this. Returns none if it's under one gram.
pub fn Terms.widest_interval(self) -> Interval? {
  room = 100 * @materiality.units - expansion(@confidence) * @expected.units
  Interval.of(Kg.units(room.floor_div(reliability(@confidence, 0))))
}

// An interval above what the inventory claims might pick nothing, so it's lowered to that claim.
// Returns none if that leaves less than one gram.
pub fn Terms.interval_for(self, claimed: Emissions) -> Interval? {
  Interval.of(min(try @widest_interval(), claimed))
}

// How many lines a draw would pick. `random` is an estimate, since the count depends on the start.
pub data Workload { large: Size, random: Size }

pub fn workload(laid: Inventory, interval: Interval) -> Workload {
  Workload {
    large: laid.lines.count(line => line.claimed >= interval),
    random: sampling.small_lines_claim(laid, interval).units.ceil_div(interval.units),
  }
}
