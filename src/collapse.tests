import ./sketch { at, hill_of }

// Returns the hill after 50,000 years without erosion, and how many cells of roof fell.
fn aged(take land: Hill) -> (Hill, Int) {
  var rng = random.new(1), falls = 0
  for _ in 0..5000 {
    falls += settle(edit land, flow.follow(land, [], 0), edit rng)
  }

  (land, falls)
}

fn wide_chamber() -> Hill {
  hill_of("""
    ##########
    ##########
    #.......##
    #.......##
    #.......1~
    ##########
    """)
}

test "the middle of a wide, drained roof falls, and lies on the floor as rubble" {
  (land, falls) = aged(wide_chamber())
  expect falls == 1 and land.cell(at(4, 1)) == cell.hollow
  expect land.cell(at(4, 4)) == Cell { kind: :rubble, stone: cell.metre }
  expect land.width(at(4, 4)) > 0 and not land.cell(at(4, 4)).is_open()
}

test "the same roof stands while the chamber is flooded" {
  (_, falls) = aged(hill_of("""
    #######11~
    #######1##
    #.......##
    #.......##
    #.......##
    ##########
    """))
  expect falls == 0
}

test "it also stands if the chamber is narrower, is lower or has a pillar" {
  var land = wide_chamber()
  (spot, filling) = each(
    (at(1, 2), cell.rock),
    (at(4, 4), cell.crack(cell.hairline)),
    (at(3, 3), Cell { kind: :stalagmite, stone: cell.most_dripstone }),
  )
  land.cells.at(spot) = filling
  expect aged(land).1 == 0
}

test "a block that's left in the air falls, and a heap sinks when its floor goes" {
  var land = wide_chamber(), rng = random.new(1)
  land.cells.at(at(2, 3)) = cell.rock
  for y in 2..=3 { land.cells.at(at(6, y)) = Cell { kind: :rubble, stone: y } }
  expect settle(edit land, flow.follow(land, [], 0), edit rng) == 1
  expect land.cell(at(2, 3)) == cell.hollow and land.cell(at(2, 4)).kind is :rubble
  expect [2, 3, 4].map(y => land.cell(at(6, y)).stone) == [0, 2, 3]
}
