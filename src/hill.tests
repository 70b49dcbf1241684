import ./sketch { hill_of }

test "the valley falls two metres at a time, and stops with a bed of rock under the river" {
  (rows, river_row) = each((3, 0), (4, 2), (5, 2), (6, 4))
  var land = hill_of("#1~~\n" + "#1##\n".repeat(rows - 1))
  for _ in 0..5 { land.lower_valley() }
  expect land.river_row == river_row and not land.can_lower_valley()
  expect land.cells
    == hill_of("#1~~\n".repeat(river_row + 1) + "#1##\n".repeat(rows - 1 - river_row)).cells
}
