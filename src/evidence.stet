// Compares a line with what the auditor found in the client's evidence.
import json { Json }
import ./emissions { Document, Emissions, Factor, Kg, Quantity, Unit }
import ./inventory { Line }
import ./period { Period }

// What a source document says. `factor` is the right one for its `unit`.
pub data Seen { document: Document, quantity: Quantity, unit: Unit, period: Period, factor: Factor }

pub type Evidence = seen(Seen) | missing
pub Evidence is Json { tag = :member("status") }

pub type Fault = missing_evidence | quantity | unit | period | factor

// `supported` is what the evidence shows was emitted in the reporting period.
pub data Assessment { faults: List<Fault>, supported: Emissions }

// A fault is an error even if it doesn't change the kilograms.
pub fn Assessment.is_error(self) -> Bool { not @faults.is_empty() }

// Returns none if the evidence comes to over a billion tonnes.
pub fn assess(line: Line, evidence: Evidence, reporting: Period) -> Assessment? {
  claim if evidence is :missing {
    result is some(found) and found.is_error() and found.supported == 0
  }

  // No misstatement goes by without counting as an error.
  claim if result is some(found) and inventory.is_line_of(line, line.entry) {
    found.is_error() or found.supported == line.claimed
  }

  :seen(seen) = evidence else return Assessment { faults: [:missing_evidence], supported: 0 }
  whole = try emissions.emissions_of(seen.quantity, seen.factor)
  supported = share_within(whole, seen.period, reporting)
  Assessment { faults: faults_in(line, seen, reporting), supported }
}

fn faults_in(line: Line, seen: Seen, reporting: Period) -> List<Fault> {
  claimed = line.entry
  is_in_period = seen.period.days_within(reporting) == seen.period.days()

  var faults = List<Fault>()
  if seen.quantity != claimed.quantity { faults.push(:quantity) }
  if not seen.unit.trim().equals_no_case_ascii(claimed.unit.trim()) { faults.push(:unit) }
  if seen.period != claimed.period or not is_in_period { faults.push(:period) }
  if seen.factor != claimed.factor { faults.push(:factor) }
  faults
}

// Spreads `whole` evenly over the days that it covers, and keeps those in the reporting period.
fn share_within(whole: Emissions, covered: Period, reporting: Period) -> Emissions {
  whole.mul_div(covered.days_within(reporting), covered.days(), :half_even)
    else panic("a share is at most the whole")
}
