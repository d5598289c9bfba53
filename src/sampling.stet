// Picks lines at regular intervals along an inventory's claimed kilograms.
import ./emissions { Emissions }
import ./inventory { Inventory }
import ./layout { Offsets, Span }

pub type Interval = Emissions where it > 0

// All that's needed to redo a sample's picks. Its points are at `start`, `start + interval`,
// `start + 2 * interval` and so on.
pub data Draw {
  interval: Interval,
  start: Emissions,
  // It's none only in a draw from before lines were shuffled.
  offsets: Offsets? = none,
} where start < interval

pub spec fn Draw.lays_out(self, inventory: Inventory) -> Bool {
  @offsets is some(offsets)
    and any order: List<Size> { layout.is_end_to_end(inventory, order, offsets) }
}

// How a line came into the sample. A `large` line claims at least the interval, and a `random` one
// is a smaller line that a point fell on.
pub type Selection = large | random

// Why a line has to be examined. An extra line has the index of the line whose error led to it.
pub type Pick = sampled(Selection) | extra(cause: Size)

// Whether point number `k` falls on one of the line's grams.
spec fn falls_on(draw: Draw, k: Int, line: Span) -> Bool {
  line.offset.units
    <= draw.start.units + k * draw.interval.units
    < line.offset.units + line.claimed.units
}

// The same for any point, worked out from how far into the line the next one comes.
spec fn is_hit(start: Int, interval: Int, line: Span) -> Bool {
  interval > 0 and (start - line.offset.units).floor_mod(interval) < line.claimed.units
}

pub fn Draw.selection(self, line: Span) -> Selection? {
  claim (result is not none) == any k: Int { k >= 0 and falls_on(self, k, line) }
  claim (result is not none) == is_hit(@start.units, @interval.units, line)
  claim (result == :large) == (line.claimed >= @interval)

  // The number of the first point that isn't before the line.
  spec first = -(@start.units - line.offset.units).floor_div(@interval.units)
  prove first >= 0 and falls_on(self, first, line) == is_hit(@start.units, @interval.units, line)

  if line.claimed >= @interval { return :large }
  grams_to_next_point = (@start.units - line.offset.units).floor_mod(@interval.units)
  if grams_to_next_point < line.claimed.units { :random } else { none }
}

// A smaller line is hit from as many of the possible starts as it has grams, wherever it lies.
pub proof fn chance_is_in_proportion(interval: Interval, line: Span) {
  require line.claimed < interval
  claim range_list(0, interval.units).count(start => is_hit(start, interval.units, line))
    == line.claimed.units

  hits_below(interval.units, interval.units, line)
}

// The starts that hit a line are one run, which may wrap around to 0.
proof fn hits_below(n: Int, interval: Int, line: Span) {
  require 0 <= n <= interval, line.claimed.units < interval

  spec from = line.offset.units % interval
  spec to = from + line.claimed.units
  claim range_list(0, n).count(start => is_hit(start, interval, line))
    == max(min(n, to) - from, 0) + min(n, max(to - interval, 0))

  if n > 0 {
    hits_below(n - 1, interval, line)
    prove (n - 1 - line.offset.units).floor_mod(interval)
      == if n - 1 >= from { n - 1 - from } else { n - 1 - from + interval }
  }
}

pub spec fn Draw.selection_at(self, inventory: Inventory, index: Size) -> Selection? {
  @selection(try layout.span_of(inventory, @offsets, index))
}

pub data Selected { index: Size, selection: Selection }

// The lines to examine, in the inventory's order.
pub fn select(inventory: Inventory, draw: Draw) -> List<Selected> {
  claim every chosen in result {
    draw.selection_at(inventory, chosen.index) == chosen.selection
  }

  claim every i in 0..inventory.lines.size {
    if draw.selection_at(inventory, i) is not none { result.any(chosen => chosen.index == i) }
  }

  var sample = List<Selected>()
  for index in 0..inventory.lines.size {
    line = layout.span_of(inventory, draw.offsets, index) else panic("a draw lays every line")
    if draw.selection(line) is some(selection) { sample.push(Selected { index, selection }) }
  }

  sample
}

// What all of the lines under the interval claim. The random ones stand for these.
pub fn small_lines_claim(inventory: Inventory, interval: Interval) -> Emissions {
  claim result.units
    == inventory.lines.filter(line => line.claimed < interval).sum(line => line.claimed.units)

  inventory.lines.sum(line => if line.claimed < interval { line.claimed } else { 0 })
}
