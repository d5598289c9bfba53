// Lays an inventory's lines end to end in a random order, for a draw. In the client's own order, an
// error that recurs by site or by month could fall between all of the sample's points.
import ./emissions { Emissions }
import ./inventory { Inventory }

// Where each line begins in a draw, by its index.
pub type Offsets = Frozen<List<Emissions>>

// A line covers the `claimed` kilograms that begin `offset` kilograms into the draw.
pub data Span { offset: Emissions, claimed: Emissions }

// Where a line lies, or none if there's no such line. Without offsets, the lines lie as they're
// listed. That's so until the draw, and in a draw from before lines were shuffled.
pub fn span_of(inventory: Inventory, shuffled: Offsets?, index: Size) -> Span? {
  claim if result is some(span) {
    inventory.lines.get(index)?.claimed == span.claimed
      and if shuffled is some(offsets) {
        offsets.get(index) == span.offset
      } else {
        inventory.lines.get(index)?.offset == span.offset
      }
  }

  line = try inventory.lines.get(index)
  offset = if shuffled is some(offsets) { try offsets.get(index) } else { line.offset }
  Span { offset, claimed: line.claimed }
}

// Returns the indexes below `count`, with every order as likely as any other.
pub fn random_order(count: Size) -> List<Size> {
  claim is_order(result, count)

  // `random.Rng` has a shuffle, but its seed could be worked out, and can't reach every order.
  var order: List<Size> = List.filled_by(count, index => index)
  for last in 1..count { order.swap(last, Random.below(last + 1)) }

  order
}

// Returns where each line begins, by its index, when they're laid in this order.
pub fn offsets_in(inventory: Inventory, order: [Size]) -> List<Emissions> {
  proved require is_order(order, inventory.lines.size)
  claim is_end_to_end(inventory, order, result)

  var offsets = List.filled(order.size, Emissions(0)), end: Emissions = 0
  for done, index in order {
    // The next line begins where the last one that was laid ends.
    invariant offsets.size == order.size and end.units == end_of(inventory, order[..done], offsets)

    // No index comes twice, so a line that has been laid stays where it is.
    invariant every i in 0..done {
      offsets[order[i]].units == end_of(inventory, order[..i], offsets)
    }

    offsets[index] = end
    end += inventory.lines[index].claimed
  }

  offsets
}

// Each index below `count` comes just once.
spec fn is_order(order: [Size], count: Int) -> Bool {
  order.size == count
    and order.all_distinct(index => index)
    and every index in order { index < count }
}

// The first line in this order begins at 0, and each of the others where the one before it ends.
pub spec fn is_end_to_end(inventory: Inventory, order: [Size], offsets: [Emissions]) -> Bool {
  is_order(order, inventory.lines.size)
    and offsets.size == order.size
    and every i in 0..order.size {
      offsets[order[i]].units == end_of(inventory, order[..i], offsets)
    }
}

spec fn end_of(inventory: Inventory, order: [Size], offsets: [Emissions]) -> Int {
  if order.last() is some(last)
      and offsets.get(last) is some(offset)
      and inventory.lines.get(last) is some(line) {
    offset.units + line.claimed.units
  } else {
    0
  }
}
