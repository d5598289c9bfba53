// A run of whole days, such as a reporting year or the month that a bill covers.
import json { Json }
import time

// Both ends are included.
pub data Period { from: time.Date, to: time.Date } where from <= to, "can't end before it begins"
pub Period is Json

pub fn Period.days(self) -> Int { @days_within(self) }

// How many of these days are also in `other`.
pub fn Period.days_within(self, other: Period) -> Int {
  first = max(@from.day_number(), other.from.day_number())
  last = min(@to.day_number(), other.to.day_number())
  max(last - first + 1, 0)
}
