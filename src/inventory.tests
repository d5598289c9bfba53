import ./fixtures { entry, inventory_of }

test "each line has the total of those that are listed before it" {
  inventory = Inventory.of([entry(30), entry(0), Entry { ..entry(10), factor: 2.5 }, entry(5)])
  expect inventory.lines.map(line => "{line.offset}+{line.claimed}")
    == ["0.000+30.000", "30.000+0.000", "30.000+25.000", "55.000+5.000"]
  expect inventory.total == 60
}

test "an inventory claims at most a billion tonnes" {
  expect inventory_of([999_999_999_999, 1]).total == 1_000_000_000_000
  expect inventory_of([999_999_999_999, 1, 1]) fails TooLarge { index: 2 }
  expect Inventory.of([Entry { ..entry(1_000_000_000_000), factor: 2 }]) fails TooLarge { index: 0 }
}
