import ./flow { Source }
import ./sketch { at, hill_of, jumble }

// Returns the hill after 50,000 years without erosion, and how many cells of roof fell.
fn aged(take land: Hill, sources: [Source] = []) -> (Hill, Int) {
  var rng = random.new(1), falls = 0
  for _ in 0..5000 {
    falls += settle(edit land, flow.follow(land, sources, 0), edit rng)
  }

  (land, falls)
}

fn wide_chamber() -> Hill {
  hill_of("""
    ##########
    ##########
    #.......##
    #.......##
    #.......1~
    ##########
    """)
}

test "the middle of a wide, drained roof falls, and lies on the floor as rubble" {
  (land, falls) = aged(wide_chamber())
  expect falls == 1 and land.cell(at(4, 1)) == cell.hollow
  expect land.cell(at(4, 4)) == Cell { kind: :rubble, stone: cell.metre }
  expect land.width(at(4, 4)) > 0 and not land.cell(at(4, 4)).is_open()
}

test "such a roof usually lasts for thousands of years" {
  current = flow.follow(wide_chamber(), [], 0)
  var rng = random.new(1), falls = 0
  for _ in 0..5000 {
    var land = wide_chamber()
    falls += settle(edit land, current, edit rng)
  }

  expect 3 <= falls <= 20  // It's 10 on average, which is once in 5,000 years.
}

test "the same roof stands while the chamber is flooded" {
  (_, falls) = aged(hill_of("""
    #######11~
    #######1##
    #.......##
    #.......##
    #.......##
    ##########
    """))
  expect falls == 0
}

test "it stands while only the floor is under water" {
  (_, falls) = aged(hill_of("""
    ##########
    ##########
    #.......##
    #.......1~
    #.......##
    ##########
    """))
  expect falls == 0
}

test "it stands while a brook runs along the floor, but not a trickle" {
  (volume, falls) = each((4000, 0), (3999, 1))
  expect aged(wide_chamber(), [Source { spot: at(7, 4), volume }]).1 == falls
}

test "it also stands if the chamber is narrower, is lower or has a pillar" {
  var land = wide_chamber()
  (spot, filling) = each(
    (at(1, 2), cell.rock),
    (at(7, 2), cell.rock),
    (at(4, 4), cell.crack(cell.hairline)),
    (at(3, 3), Cell { kind: :stalagmite, stone: cell.most_dripstone }),
  )
  land.cells.at(spot) = filling
  expect aged(land).1 == 0
}

test "a block that's left in the air falls, and a heap sinks when its floor goes" {
  var land = wide_chamber(), rng = random.new(1)
  land.cells.at(at(2, 3)) = cell.rock
  for y in 2..=3 { land.cells.at(at(6, y)) = Cell { kind: :rubble, stone: y } }
  expect settle(edit land, flow.follow(land, [], 0), edit rng) == 1
  expect land.cell(at(2, 3)) == cell.hollow and land.cell(at(2, 4)).kind is :rubble
  expect [2, 3, 4].map(y => land.cell(at(6, y)).stone) == [0, 2, 3]
}

test "rubble and dripstone don't hold a block up" {
  var land = wide_chamber(), rng = random.new(1)
  land.cells.at(at(2, 3)) = cell.rock
  land.cells.at(at(3, 3)) = Cell { kind: each(:rubble, :stalagmite), stone: cell.most_dripstone }
  expect settle(edit land, flow.follow(land, [], 0), edit rng) == 1
}

test "a block stays in the air while there's water under it, or if it touches other bedrock" {
  var pooled = hill_of("""
    #######
    #.....#
    #..#..#
    #.....~
    #.....#
    #######
    """)
  var paired = copy pooled
  paired.cells.at(at(2, 2)) = cell.crack(cell.hairline)
  expect aged(pooled).1 == 1 and aged(paired).1 == 0

  pooled.cells.at(at(3, 2)) = cell.hollow
  pooled.cells.at(at(3, 3)) = cell.rock
  expect aged(pooled).1 == 0
}

test "in hills of any shape, bedrock only falls into the air, and each fall is counted" {
  var all_falls = 0
  for seed in 0..60 {
    before = jumble(seed)
    current = flow.follow(before, [], 1)
    var land = copy before, rng = random.new(seed)
    falls = settle(edit land, current, edit rng)
    fallen = land.cells.spots().filter(spot => {
      before.cell(spot).is_bedrock() and land.cell(spot) != before.cell(spot)
    })

    expect fallen.size == falls
    for spot in fallen {
      depth =
        (current.levels.level(spot.below()) else panic("it's solid")) + 1_000_000 * (spot.y + 1)
      expect depth <= 500_000
    }

    // What falls is all there on the floor.
    expect heavy_stone(land) == heavy_stone(before)
    all_falls += falls
  }

  expect all_falls > 20
}

fn heavy_stone(land: Hill) -> Int {
  cells = land.cells.spots().map(spot => land.cell(spot))
  cells.filter(here => here.kind is :rock | :crack | :rubble).sum(here => here.stone)
}
