import ./fixtures { entry, inventory_of }

test "the three largest unpicked lines are added, the earlier first in a tie" {
  inventory = inventory_of([9, 1, 5, 7, 5, 8, 5])
  expect extra_lines(inventory, 0, Set.of([0, 5])) == [3, 2, 4]
  expect extra_lines(inventory, 3, Set.of([0, 2, 3, 4, 5])) == [6, 1]
  expect extra_lines(inventory, 6, Set.of([0, 1, 2, 3, 4, 5, 6])) == []
}

test "lines are similar if their activity is the same, apart from case and spaces around it" {
  inventory = Inventory.of([entry(1, "Électricité"), entry(9, "diesel"), entry(0, " électricité ")])
  expect extra_lines(inventory, 0, Set.of([0])) == [2]
}
