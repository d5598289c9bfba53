import ./fixtures { inventory_of, period, seen, year }
import ./inventory { Entry, Inventory }

// Assesses a line of 100 litres in March, at 1 kg a litre.
fn assessed(evidence: Evidence) -> Assessment? {
  assess(inventory_of([100]).lines[0], evidence, year())
}

test "evidence that agrees is no error, however its unit is capitalized or padded" {
  agrees = Seen { ..seen(100), unit: each("litre", " Litre ", "\u{3000}litre\u{a0}") }
  expect assessed(:seen(agrees)) == Assessment { faults: [], supported: 100 }
}

test "missing evidence is an error that supports nothing, even on a line that claims nothing" {
  line = inventory_of([each(0, 100)]).lines[0]
  expect assess(line, :missing, year()) == Assessment { faults: [:missing_evidence], supported: 0 }
}

test "each of quantity, unit, period and factor is compared" {
  expect assessed(:seen(seen(80))) == Assessment { faults: [:quantity], supported: 80 }
  expect assessed(:seen(Seen { ..seen(100), factor: 1.25 }))
    == Assessment { faults: [:factor], supported: 125 }
  expect assessed(:seen(Seen { ..seen(100), unit: "kg" }))
    == Assessment { faults: [:unit], supported: 100 }
  expect assessed(:seen(Seen { ..seen(100), unit: "gallon", factor: 4.546 }))
    == Assessment { faults: [:unit, :factor], supported: 454.6 }

  april = Seen { ..seen(100), period: period("2026-04-01", "2026-04-30") }
  expect assessed(:seen(april)) == Assessment { faults: [:period], supported: 100 }
}

// The line and its evidence agree with each other here.
fn assessed_for(from: Str, to: Str) -> Assessment? {
  inventory = Inventory.of([Entry { ..fixtures.entry(100), period: period(from, to) }]) catch _ {
    return none
  }

  assess(inventory.lines[0], :seen(Seen { ..seen(100), period: period(from, to) }), year())
}

test "only the days in the reporting period count" {
  expect assessed_for("2026-01-01", "2026-12-31") == Assessment { faults: [], supported: 100 }
  expect assessed_for("2026-12-31", "2026-12-31") == Assessment { faults: [], supported: 100 }
  expect assessed_for("2026-12-29", "2027-01-07") == Assessment { faults: [:period], supported: 30 }
  expect assessed_for("2025-12-30", "2026-01-01")
    == Assessment { faults: [:period], supported: 33.333 }
  expect assessed_for("2025-12-01", "2025-12-31") == Assessment { faults: [:period], supported: 0 }
  expect assessed_for("9999-01-01", "9999-12-31") == Assessment { faults: [:period], supported: 0 }
}

test "evidence of over a billion tonnes isn't assessed" {
  expect assessed(:seen(Seen { ..seen(1_000_000_000_000), factor: 2 })) is none
}

test "no evidence supports more than its quantity times its factor" (
  found: Seen,
  reporting: Period,
) {
  whole = emissions.emissions_of(found.quantity, found.factor) else return
  expect assess(inventory_of([1]).lines[0], :seen(found), reporting) is some(assessment)
    and assessment.supported <= whole
}
