// Every spot that water can get to from the river, by way of cells that share a side.
fn joined_to_river(made: Hill) -> Set<Spot> {
  var waiting = made.cells.spots().filter(spot => made.is_river(spot))
  var joined = Set.of(waiting)
  while waiting.pop() is some(spot) {
    for next in spot.neighbors() {
      if made.width(next) > 0 and joined.add(next) { waiting.push(next) }
    }
  }

  joined
}

fn expect_sound(made: Hill) {
  joined = joined_to_river(made)
  expect made.cells.spots().all(spot => made.cell(spot).kind is not :crack or joined.has(spot))
  expect made.cells.spots().all(spot => made.softness.at(spot) > 0.0)
  expect not made.cells.spots().any(spot => made.cell(spot).is_open())
  expect made.sinks.size >= 2
  for sink in made.sinks {
    expect made.cell(sink).kind is :crack and made.cell(sink.above()).kind is :outdoors
  }

  // A narrow picture can only keep them all if they're apart, and none is in the last column.
  expect made.sinks.all(sink => sink.x + 1 < made.cells.columns)
  expect made.sinks.all(sink => not made.sinks.any(other => other.x == sink.x + 1))
}

test "a young hill has no caves, and its cracks lead to the river" (seed: Int, extra: (u8, u8)) {
  expect_sound(new_hill(seed, min_columns + Int(extra.0) / 4, min_rows + Int(extra.1) / 8))
}

test "so do the smallest and the largest hills" {
  expect_sound(new_hill(each(0..4), each(min_columns, max_columns), each(min_rows, max_rows)))
}

test "a seed always gives the same hill, and another seed a different one" {
  expect new_hill(1, 80, 42).cells == new_hill(1, 80, 42).cells
  expect new_hill(1, 80, 42).cells != new_hill(2, 80, 42).cells
}

test "a tall, narrow hill doesn't have its cracks cut off by its slopes" {
  expect_sound(new_hill(each(0..40), min_columns, max_rows))
}
