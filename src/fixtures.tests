// Values for the tests of pure functions.
import time
import ./emissions { Emissions, Quantity }
import ./evidence { Evidence, Seen }
import ./inventory { Activity, Entry, Inventory }
import ./period { Period }
import ./sampling { Draw, Interval }
import ./state { Audit, ClientName }

pub fn period(from: Str, to: Str) -> Period {
  Period {
    from: time.Date.parse(from) else panic("not a date"),
    to: time.Date.parse(to) else panic("not a date"),
  }
}

pub fn year() -> Period { period("2026-01-01", "2026-12-31") }

// An audit of 2026, by Ann for Pat.
pub fn audit_for(client: Str) -> Audit {
  Audit {
    client: ClientName(client),
    period: year(),
    auditor: "ann",
    partner: "pat",
    opened_at: Moment.epoch(),
  }
}

// A line for March whose factor is 1, so that it claims `kg`.
pub fn entry(kg: Int, activity: Activity = "diesel") -> Entry {
  Entry {
    document: "invoice",
    activity,
    quantity: Quantity(kg),
    unit: "litre",
    period: period("2026-03-01", "2026-03-31"),
    factor: 1,
  }
}

pub fn inventory_of(sizes: [Int]) -> Inventory { Inventory.of(sizes.map(kg => entry(kg))) }

// A draw whose shuffle happened to leave the lines in order, so that a test knows where they lie.
pub fn draw_in_order(inventory: Inventory, interval: Interval, start: Emissions) -> Draw {
  Draw { interval, start, offsets: Frozen.of(inventory.lines.map(line => line.offset)) }
}

// Evidence that agrees with `entry(kg)`.
pub fn seen(kg: Int) -> Seen {
  Entry { document, quantity, unit, period: covered, factor, .. } = entry(kg)
  Seen { document, quantity, unit, period: covered, factor }
}

pub fn supporting(kg: Quantity) -> Evidence { :seen(Seen { ..seen(0), quantity: kg }) }
