// A run of whole days, such as a reporting year or the month that a bill covers.
import json { Json }
import time

// Both ends are included.
pub data Period { from: time.Date, to: time.Date } where from <= to, "can't end before it begins"
pub Period is Json

pub fn Period.days(self) -> Int {
  claim result == @to.day_number() - @from.day_number() + 1

  @days_within(self)
}

// How many of these days are also in `other`.
pub fn Period.days_within(self, other: Period) -> Int {
  claim result == range_list(@from.day_number(), @to.day_number() + 1)
    .count(day => other.from.day_number() <= day <= other.to.day_number())

  proof overlap(
    @from.day_number(),
    @to.day_number() + 1,
    other.from.day_number(),
    other.to.day_number(),
  )
  first = max(@from.day_number(), other.from.day_number())
  last = min(@to.day_number(), other.to.day_number())
  max(last - first + 1, 0)
}

proof fn overlap(start: Int, end: Int, first: Int, last: Int) {
  require start <= end
  decreases end - start
  claim range_list(start, end).count(day => first <= day <= last)
    == max(min(end - 1, last) - max(start, first) + 1, 0)

  if start < end { overlap(start, end - 1, first, last) }
}
