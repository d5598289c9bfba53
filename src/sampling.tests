import ./emissions { Kg }
import ./fixtures { draw_in_order, inventory_of }

fn drawn(sizes: [Int], interval: Interval, start: Emissions) -> List<Text> {
  inventory = inventory_of(sizes)
  select(inventory, draw_in_order(inventory, interval, start))
    .map(chosen => "{chosen.index} {chosen.selection}")
}

test "a point on a boundary belongs to the line that begins there" {
  expect drawn([40, 0, 40, 20], 100, 39.999) == ["0 random"]
  expect drawn([40, 0, 40, 20], 100, 40) == ["2 random"]
  expect drawn([40, 0, 40, 20, 1], 100, 0) == ["0 random", "4 random"]
}

test "a line of exactly the interval is large, and a larger one is picked once" {
  expect drawn([100, 99, 350], 100, 99.5) == ["0 large", "2 large"]
}

// Walks from point to point, as an auditor with an adding machine would.
fn lines_under_points(sizes: [Int], interval: Int, start: Int) -> List<Size> {
  var hit = List<Size>(), point = start, end = 0
  for index, size in sizes {
    end += size
    while point < end {
      hit.push_unique(index)
      point += interval
    }
  }

  hit
}

test "the picks are the lines that a walk from point to point reaches" (
  sizes: List<u8>,
  step: u8,
  seed: u8,
) {
  interval = Int(step) + 1
  start = Int(seed) % interval
  wide = sizes.map(size => Int(size))
  inventory = inventory_of(wide)
  draw = draw_in_order(inventory, Kg(interval), Kg(start))

  // A draw from before lines were shuffled has no offsets, and has to pick the same lines.
  for saved in [draw, Draw { ..draw, offsets: none }] {
    expect select(inventory, saved).map(chosen => chosen.index)
      == lines_under_points(wide, interval, start)
  }
}

test "over all starts, each line is picked in proportion to its claim" (sizes: List<u8>, step: u8) {
  interval = Int(step) + 1
  inventory = inventory_of(sizes.map(size => Int(size)))
  var times = List.filled(sizes.size, 0)
  for start in 0..interval {
    for chosen in select(inventory, draw_in_order(inventory, Kg(interval), Kg(start))) {
      times[chosen.index] += 1
    }
  }

  expect times == sizes.map(size => min(Int(size), interval))
}
