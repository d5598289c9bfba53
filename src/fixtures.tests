// Values for the tests of pure functions.
import time
import ./period { Period }

pub fn period(from: Str, to: Str) -> Period {
  Period {
    from: time.Date.parse(from) else panic("not a date"),
    to: time.Date.parse(to) else panic("not a date"),
  }
}

pub fn year() -> Period { period("2026-01-01", "2026-12-31") }
