import ./fixtures { inventory_of }

expect offsets_in(inventory_of([30, 0, 25, 5]), [2, 3, 1, 0]) == [30, 30, 0, 25]
expect random_order(0) == [] and random_order(1) == [0]

// Each count is about 5,000, with a standard deviation of 70.
test "every order of four lines is as likely as any other" {
  var times = Map<List<Size>, Int>()
  for _ in 0..120_000 { times.increment(random_order(4)) }
  expect times.size == 24 and times.all((_, count) => 4_600 <= count <= 5_400)
}

// Each count is about 500, with a standard deviation of 20.
test "each tenth of the largest inventory is spread over the whole draw" {
  var times = List.filled(100, 0)
  for place, index in random_order(50_000) { times[place / 5_000 * 10 + index / 5_000] += 1 }
  expect times.all(count => 380 <= count <= 620)
}
