const wall = Way { width: 0, drop: 0 }

// The volumes that two ways get out of 1000, given the width and the drop of each.
fn shares(first: (Width, Drop), second: (Width, Drop)) -> (Int, Int) {
  parts = fresh(1000).divide([
    Way { width: first.0, drop: first.1 },
    wall,
    Way { width: second.0, drop: second.1 },
    wall,
  ])

  (parts[0].volume, parts[2].volume)
}

test "equal cracks share equally" { expect shares((10, 7), (10, 7)) == (500, 500) }
test "twice the width takes four times the water" { expect shares((20, 7), (10, 7)) == (800, 200) }
test "three times the drop takes three times" { expect shares((10, 3), (10, 9)) == (250, 750) }

test "a hairline that falls beats a cavern that doesn't" {
  expect shares((800, 1), (100_000, each(0, -1))) == (1000, 0)
}

test "fresh water dissolves less and less, until it can hold no more" {
  var water = fresh(1000)
  bites = List.filled_by(100, _ => water.dissolve(cell.metre, 250))
  expect bites[..3] == [2800, 2240, 1792] and bites.reversed().is_sorted()
  expect bites.sum() == 14_000 and bites[99] == 0 and water == Water { volume: 1000, hunger: 0 }
}
