import ./flow { Source }
import ./sketch { at, hill_of }

// The upper chamber has drained, and the lower one has a pool in it.
fn chambers() -> Hill {
  hill_of("""
    ########
    #...####
    #...####
    #...####
    #...####
    #1######
    #...####
    #......~
    ##..####
    ########
    """)
}

fn after_steps(take land: Hill, steps: Int, sources: [Source], rainfall: Size) -> Hill {
  for _ in 0..steps {
    grow(edit land, flow.follow(land, sources, rainfall), rainfall)
  }

  land
}

test "a stalactite grows down, a stalagmite grows up half as fast, and they join in a pillar" {
  young = after_steps(chambers(), 10, [], 2)
  expect young.cell(at(2, 1)) == Cell { kind: :stalactite, stone: 200_000 }
  expect young.cell(at(2, 4)) == Cell { kind: :stalagmite, stone: 100_000 }
  expect young.cell(at(2, 2)) == cell.hollow and young.cell(at(2, 1)).is_open()

  pillar = after_steps(young, 200, [], 2).cell(at(2, each(1..=4)))
  expect not pillar.is_open() and pillar.width() > 0
}

test "nothing grows in a drought" {
  expect after_steps(chambers(), 10, [], 0).cells == chambers().cells
}

test "nothing grows under water, or over a running stream" {
  pooled = after_steps(chambers(), 300, [], 2)
  expect pooled.cell(at(2, 6)).is_filled() and pooled.cell(at(2, 8)) == cell.hollow

  active = after_steps(chambers(), 10, [Source { spot: at(1, 6), volume: 50_000 }], 2)
  expect active.cell(at(2, 6)) == cell.hollow and active.cell(at(2, 1)).stone > 0
}

test "a stalactite breaks off when its roof dissolves" {
  var land = after_steps(chambers(), 70, [], 2)
  land.cells.at(at(2, 0)) = cell.hollow
  expect after_steps(land, 1, [], 0).cell(at(2, each(1, 2))) == cell.hollow
}
