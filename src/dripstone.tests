import ./flow { Source }
import ./sketch { at, hill_of, jumble }

// The upper chamber has drained, and the lower one has a pool in it.
fn chambers() -> Hill {
  hill_of("""
    ########
    #...####
    #...####
    #...####
    #...####
    #1######
    #...####
    #......~
    ##..####
    ########
    """)
}

fn after_steps(take land: Hill, steps: Int, sources: [Source], rainfall: Size) -> Hill {
  for _ in 0..steps {
    grow(edit land, flow.follow(land, sources, rainfall), rainfall)
  }

  land
}

test "a stalactite grows down, a stalagmite grows up half as fast, and they join in a pillar" {
  young = after_steps(chambers(), 10, [], 2)
  expect young.cell(at(2, 1)) == Cell { kind: :stalactite, stone: 200_000 }
  expect young.cell(at(2, 4)) == Cell { kind: :stalagmite, stone: 100_000 }
  expect young.cell(at(2, 2)) == cell.hollow and young.cell(at(2, 1)).is_open()

  pillar = after_steps(young, 200, [], 2).cell(at(2, each(1..=4)))
  expect not pillar.is_open() and pillar.width() > 0
}

test "the last cell of a pillar gets the drips from both ends, and keeps its kind" {
  var land = chambers()
  for y in 1..=3 {
    land.cells.at(at(2, y)) = Cell { kind: :stalactite, stone: cell.most_dripstone }
  }

  kind = each(Kind.stalactite, Kind.stalagmite)
  land.cells.at(at(2, 4)) = Cell { kind, stone: 100_000 }
  expect after_steps(land, 1, [], 2).cell(at(2, 4)) == Cell { kind, stone: 130_000 }
}

test "nothing grows in a drought" {
  expect after_steps(chambers(), 10, [], 0).cells == chambers().cells
}

test "more rain grows it faster" {
  rainfall = each(1, 3, 5)
  expect after_steps(chambers(), 1, [], rainfall).cell(at(2, 1)).stone == 10_000 * rainfall
}

test "it grows in a gap two metres high, but not in one of a metre" {
  land = hill_of("""
    ######
    ###.##
    #....~
    ######
    """)
  grown = after_steps(land, 1, [], 2)
  expect grown.cells.spots().filter(spot => grown.cell(spot) != land.cell(spot))
    == [at(3, 1), at(3, 2)]
}

test "it needs a roof of bedrock, and not rubble, the sky or the edge of the picture" {
  var land = hill_of("""
    #.# ####
    #.#.#.##
    #.#.#.##
    #111111~
    """)
  land.cells.at(at(5, 0)) = Cell { kind: :rubble, stone: cell.metre }
  expect after_steps(land, 1, [], 1).cells == land.cells
}

test "nothing grows under water, or over a running stream" {
  pooled = after_steps(chambers(), 300, [], 2)
  expect pooled.cell(at(2, 6)).is_filled() and pooled.cell(at(2, 8)) == cell.hollow

  active = after_steps(chambers(), 10, [Source { spot: at(1, 6), volume: 50_000 }], 2)
  expect active.cell(at(2, 6)) == cell.hollow and active.cell(at(2, 1)).stone > 0
}

test "a stalactite breaks off when its roof dissolves" {
  var land = after_steps(chambers(), 70, [], 2)
  land.cells.at(at(2, 0)) = cell.hollow
  expect after_steps(land, 1, [], 0).cell(at(2, each(1, 2))) == cell.hollow
}

test "a stalagmite breaks off when its floor dissolves" {
  var land = after_steps(chambers(), 10, [], 2)
  land.cells.at(at(2, 5)) = cell.hollow
  later = after_steps(land, 1, [], 0)
  expect later.cell(at(2, 4)) == cell.hollow and later.cell(at(3, 4)).kind is :stalagmite
}

test "the rain doesn't stick dripstone back on once what it grew on has dissolved" {
  chamber = hill_of("""
    ###
    #1#
    #.#
    #.#
    #.#
    #1#
    #1~
    """)
  (base, root) = each((at(1, 1), at(1, 2)), (at(1, 5), at(1, 4)))
  var land = after_steps(chamber, 30, [], 2)
  land.cells.at(base) = cell.hollow
  expect land.cell(root).stone >= 300_000
  expect after_steps(land, 1, [], 2).cell(root) == cell.hollow
}

test "a tall stalagmite breaks off all at once" {
  var land = chambers()
  for y in 2..=4 {
    land.cells.at(at(2, y)) = Cell { kind: :stalagmite, stone: cell.most_dripstone }
  }

  land.cells.at(at(2, 5)) = cell.hollow
  expect after_steps(land, 1, [], 0).cell(at(2, each(2..=4))) == cell.hollow
}

test "a stalactite and what rests on it don't hold each other in the air" {
  var land = chambers()
  land.cells.at(at(2, 2)) = Cell { kind: each(:stalagmite, :rubble), stone: cell.most_dripstone }
  land.cells.at(at(2, 3)) = Cell { kind: :stalactite, stone: cell.most_dripstone }
  expect after_steps(land, 1, [], 0).cell(at(2, 3)) == cell.hollow
}

// Whether dripstone joins a spot to the roof that it grew from, or to the floor.
fn is_rooted(land: Hill, spot: Spot) -> Bool {
  kind = land.cell(spot).kind
  var base = spot
  while land.cell(base).kind == kind {
    base.y += if kind is :stalactite { -1 } else { 1 }
  }

  land.cell(base).kind is :rock | :crack
    or (kind is :stalagmite and land.cell(base).kind is :rubble)
}

type Filling = air | rock | rubble | stalactite(is_full: Bool) | stalagmite(is_full: Bool)

fn cell_of(filling: Filling) -> Cell {
  match filling {
    :air => cell.hollow
    :rock => cell.rock
    :rubble => Cell { kind: :rubble, stone: 500_000 }
    :stalactite(is_full) => Cell {
      kind: :stalactite,
      stone: if is_full { 992_000 } else { 500_000 },
    }
    :stalagmite(is_full) => Cell {
      kind: :stalagmite,
      stone: if is_full { 992_000 } else { 500_000 },
    }
  }
}

test "in any column and any rain, dripstone stays just if it's joined to what it grew on" (
  column: [Filling; 8],
) {
  // The crack beside the column drains it.
  var before = hill_of("#9#\n".repeat(10) + "#9~\n")
  for y, filling in column { before.cells.at(at(0, y + 1)) = cell_of(filling) }
  rainfall = each(0, 1, 5)
  land = after_steps(before, 1, [], rainfall)
  for spot in land.cells.spots() {
    (was, now) = (before.cell(spot), land.cell(spot))
    if now.is_dripstone() { expect is_rooted(land, spot) }
    if not was.is_dripstone() { continue }
    if is_rooted(before, spot) {
      expect now.kind == was.kind and now.stone >= was.stone
    } else {
      expect now.stone <= 15_000 * rainfall  // It has only this step's drips.
    }
  }
}

// The cells of chamber that are directly above and below a spot, with the spot itself.
fn gap_around(land: Hill, spot: Spot) -> List<Spot> {
  var gap: List<Spot> = [spot]
  for down in [-1, 1] {
    var next = at(spot.x, spot.y + down)
    while land.cell(next).kind is :hollow | :stalactite | :stalagmite {
      gap.push(next)
      next.y += down
    }
  }

  gap
}

test "in hills of any shape, it only grows in the air of a tall enough gap that has no stream" {
  var growths = 0
  for seed in 0..60 {
    before = jumble(seed)
    current = flow.follow(before, [], 1)
    sources = current.levels.order.last_items(1).map(spot => Source { spot, volume: 6000 })
    active = flow.follow(before, sources, 1)
    var land = copy before
    grow(edit land, active, 1)
    for spot in land.cells.spots() {
      (was, now) = (before.cell(spot), land.cell(spot))
      if was.kind is :outdoors | :rock | :crack | :rubble { expect now == was }
      if now.stone <= was.stone { continue }
      growths += 1
      gap = gap_around(before, spot)
      expect gap.size >= 2 and gap.all(part => active.passing.at(part).volume < 4000)
      expect active.levels.level(spot) is some(level) and level + 1_000_000 * spot.y <= 500_000
      expect now.width() >= 8000
    }
  }

  expect growths > 100
}
