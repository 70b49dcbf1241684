// # is in the way, . is dry and open, and a space is outdoors. It returns the drawing with an o on
// each walkable cell.
fn walked(drawing: Str) -> Text {
  var plan = Plan { outdoors: Set(), dry: Set(), shallow: Set() }
  for y, line in drawing.lines() {
    for x, symbol in line.bytes {
      if symbol == ' ' { plan.outdoors.add(Spot { x, y }) }
      if symbol == '.' { plan.dry.add(Spot { x, y }) }
    }
  }

  cells = walkable_cells(plan)
  var lines = List<Text>()
  for y, line in drawing.lines() {
    var marked = ""
    for x, symbol in line.bytes {
      marked.push_char(if cells.has(Spot { x, y }) { 'o' } else { Char(symbol) })
    }

    lines.push(marked)
  }

  lines.join("\n")
}

fn expect_walk(marked: Str) { expect walked(marked.replace("o", ".")) == marked }

test "a crawl stops the walk, and the chamber behind it doesn't count" {
  expect_walk("""
    #########
    # oo##..#
    # oo....#
    #########
    """)
}

test "a step needs headroom on both sides of it" {
  expect_walk("""
    # ooo####
    # oooo###
    ####oo..#
    ######..#
    """)
}

test "a sinkhole is an entrance, and a shaft can be climbed" {
  expect_walk("""
    ## ######
    ##o###..#
    ##o###..#
    ##oooo###
    #.oooo###
    """)
}

test "a slot a metre high isn't an entrance" {
  expect_walk("""
    # ##..#
    # ....#
    # #####
    """)
}

test "steps are counted from the nearest entrance" {
  plan = Plan {
    outdoors: Set.of([0, 6].flat_map(x => [Spot { x, y: 0 }, Spot { x, y: 1 }])),
    dry: Set.of([1, 2, 3, 4, 5].flat_map(x => [Spot { x, y: 0 }, Spot { x, y: 1 }])),
    shallow: Set(),
  }

  cells = walkable_cells(plan)
  expect [1, 2, 3, 4, 5].map(x => cells[Spot { x, y: 1 }]) == [1, 2, 3, 2, 1]
}

test "the head reaches a cell a step before the feet can climb into it" {
  plan = Plan {
    outdoors: Set.of([2, 3].map(y => Spot { x: 0, y })),
    dry: Set.of([0, 1, 2, 3].map(y => Spot { x: 1, y })),
    shallow: Set(),
  }

  cells = walkable_cells(plan)
  expect [0, 1, 2, 3].map(y => cells[Spot { x: 1, y }]) == [3, 2, 1, 1]
}
