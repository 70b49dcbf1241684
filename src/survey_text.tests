test "each figure of the survey is given under its own name" {
  found = Survey {
    walkable: Map(),
    wet: 5,
    cut_off: 7,
    depth: 12,
    tallest: 3,
    dripstones: 1,
    gorge: Set(),
  }

  expect details(found) == "12 m deep, 3 m tall, 1 dripstone. Left out: 5 m² wet, 7 m² cut off"
}
