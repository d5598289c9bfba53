// Compares a line with what the auditor found in the client's evidence.
import json { Json }
import unicode
import ./emissions { Document, Emissions, Factor, Kg, Quantity, Unit }
import ./inventory { Line }
import ./period { Period }

// What a source document says. `factor` is the right one for its `unit`.
pub data Seen { document: Document, quantity: Quantity, unit: Unit, period: Period, factor: Factor }

pub type Evidence = seen(Seen) | missing
pub Evidence is Json { tag = :member("status") }

pub type Fault = missing_evidence | quantity | unit | period | factor

// `supported` is what the evidence shows was emitted in the reporting period.
pub data Assessment { faults: List<Fault>, supported: Emissions }

// A fault is an error even if it doesn't change the kilograms.
pub fn Assessment.is_error(self) -> Bool { not @faults.is_empty() }

// Returns none if the evidence comes to over a billion tonnes.
pub fn assess(line: Line, evidence: Evidence, reporting: Period) -> Assessment? {
  claim (result is none)
    == (evidence is :seen(shown) and emissions.emissions_of(shown.quantity, shown.factor) is none)

  claim if evidence is :missing {
    result is some(found)
      and found.is_error()
      and found.faults == [:missing_evidence]
      and found.supported == 0
  }

  // Each fact that differs is a fault, whatever the kilograms come to. Nothing else is an error.
  claim if evidence is :seen(shown) and result is some(found) {
    found.faults.has(:quantity) == (shown.quantity != line.entry.quantity)
      and found.faults.has(:unit) == not confirms_unit(shown, line)
      and found.faults.has(:period) == not confirms_period(shown, line, reporting)
      and found.faults.has(:factor) == (shown.factor != line.entry.factor)
      and not found.faults.has(:missing_evidence)
      and found.is_error() == not confirms(shown, line, reporting)
  }

  // A document supports its quantity times its factor, for the share of its days that are in the
  // reporting period, to the nearest gram.
  claim if evidence is :seen(shown) and result is some(found) {
    emissions.emissions_of(shown.quantity, shown.factor) is some(whole)
      and 2
          * (
            found.supported.units * shown.period.days()
              - whole.units * shown.period.days_within(reporting)
          ).abs()
        <= shown.period.days()
  }

  // No misstatement goes by without counting as an error.
  claim if result is some(found) and inventory.is_line_of(line, line.entry) {
    found.is_error() or found.supported == line.claimed
  }

  :seen(seen) = evidence else return Assessment { faults: [:missing_evidence], supported: 0 }
  whole = try emissions.emissions_of(seen.quantity, seen.factor)
  supported = share_within(whole, seen.period, reporting)
  Assessment { faults: faults_in(line, seen, reporting), supported }
}

spec fn confirms(seen: Seen, line: Line, reporting: Period) -> Bool {
  seen.quantity == line.entry.quantity
    and confirms_unit(seen, line)
    and confirms_period(seen, line, reporting)
    and seen.factor == line.entry.factor
}

spec fn confirms_unit(seen: Seen, line: Line) -> Bool {
  unicode.nfc(unicode.trim(seen.unit))
    .equals_no_case_ascii(unicode.nfc(unicode.trim(line.entry.unit)))
}

spec fn confirms_period(seen: Seen, line: Line, reporting: Period) -> Bool {
  seen.period == line.entry.period
    and reporting.from <= seen.period.from
    and seen.period.to <= reporting.to
}

fn faults_in(line: Line, seen: Seen, reporting: Period) -> List<Fault> {
  claimed = line.entry
  is_in_period = seen.period.days_within(reporting) == seen.period.days()

  var faults = List<Fault>()
  if seen.quantity != claimed.quantity { faults.push(:quantity) }
  if not plain_unit(seen.unit).equals_no_case_ascii(plain_unit(claimed.unit)) { faults.push(:unit) }
  if seen.period != claimed.period or not is_in_period { faults.push(:period) }
  if seen.factor != claimed.factor { faults.push(:factor) }
  faults
}

// It has no spaces around it, and each accent is typed in one way.
fn plain_unit(unit: Unit) -> Text { unicode.nfc(unicode.trim(unit)) }

// Spreads `whole` evenly over the days that it covers, and keeps those in the reporting period.
fn share_within(whole: Emissions, covered: Period, reporting: Period) -> Emissions {
  whole.mul_div(covered.days_within(reporting), covered.days(), :half_even)
    else panic("a share is at most the whole")
}
