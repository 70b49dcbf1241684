import random
import ./cave { Cave }
import ./cell { Cell }
import ./flow { Source }
import ./sketch { at, hill_of, jumble, sides, wet_hill_of }
import ./water_table

// A passage from the valley to a tall chamber, with a pool in its floor and a sealed room behind.
fn sample() -> Hill {
  hill_of("""
    #########  #
    #..#..###  #
    #..1..###  #
    ####.....  #
    ####.....  #
    ######.##~~~
    ############
    """)
}

test "every open cell is walkable, wet or out of reach" {
  found = of(sample(), flow.follow(sample(), [], 0))
  expect (found.walkable.size, found.wet, found.cut_off) == (14, 1, 4)
  expect (found.depth, found.tallest, found.dripstones) == (4, 4, 0)
  expect found.verdict(sample()) == "A fox's den"
}

test "a brook takes the floor of a low passage from the count, and a trickle doesn't" {
  (volume, walkable) = each((flow.brook, 9), (flow.brook - 1, 14))
  found = of(sample(), flow.follow(sample(), [Source { spot: at(4, 4), volume }], 0))
  expect (found.walkable.size, found.cut_off) == (walkable, 4)
}

test "a small stalactite is a sight, and a grown one or rubble is in the way" {
  (filling, walkable, dripstones) = each(
    (Cell { kind: :stalactite, stone: cell.metre / 2 }, 14, 1),
    (Cell { kind: :stalactite, stone: cell.most_dripstone }, 2, 0),
    (Cell { kind: :rubble, stone: 1 }, 2, 0),
  )
  var land = sample()
  land.cells.at(at(7, 3)) = filling
  found = of(land, flow.follow(land, [], 0))
  expect (found.walkable.size, found.dripstones) == (walkable, dripstones)
}

test "the verdict rises through each grade as the cave grows" {
  (cells, verdict) = each(
    (0, "No way in"),
    (1, "A fox's den"),
    (19, "A fox's den"),
    (20, "A caver's secret"),
    (57, "A caver's secret"),
    (58, "A fine cave"),
    (95, "A fine cave"),
    (96, "A show cave"),
    (152, "A show cave"),
    (153, "A wonder of the world"),
  )

  // The sample is 12 m wide and 7 m high, which makes 19.
  var found = of(sample(), flow.follow(sample(), [], 0))
  found.walkable = Map.of(List.filled_by(cells, x => at(x, 0)), spot => (spot, 0))
  expect found.verdict(sample()) == verdict
}

fn surveyed(drawing: Str) -> Survey {
  (land, current) = wet_hill_of(drawing)
  of(land, current)
}

// The cells that are walkable, wet and cut off.
fn figures(drawing: Str) -> (Int, Int, Int) {
  found = surveyed(drawing)
  (found.walkable.size, found.wet, found.cut_off)
}

test "a pit 6 m wide is cave" {
  expect figures("""
    oooooooooo
    oooooooooo
    ##......##
    ##......##
    ##......##
    ##########
    """)
    == (18, 0, 0)
}

test "a pit 7 m wide is gorge, and is in no figure, wet or dry" {
  bottom = each(".", "w", "W").repeat(7)
  found = surveyed("""
    ooooooooooo
    ooooooooooo
    ##.......##
    ##.......##
    ##{bottom}##
    ###########
    """)
  expect (found.walkable.size, found.open_cells(), found.wet, found.cut_off) == (0, 0, 0, 0)
  expect (found.depth, found.tallest) == (0, 0)
}

test "a passage off a gorge counts if it's tall enough" {
  (upper, counts, size) = each(("...", (6, 0, 0), (2, 2)), ("###", (0, 0, 3), (0, 0)))
  drawing = """
    oooooooooooo
    oooooooooooo
    #.......####
    #.......####
    #.......{upper}#
    #..........#
    ############
    """
  found = surveyed(drawing)
  expect figures(drawing) == counts and (found.depth, found.tallest) == size
}

test "a person can cross a flooded gorge" {
  expect figures("""
    oooooooooooo
    oooooooooooo
    #WWWWWWW####
    #WWWWWWW...#
    #WWWWWWW...#
    ############
    """)
    == (6, 0, 0)
}

test "outdoors counts toward the width of a gorge" {
  (valley, walkable) = each(("ooooo", 0), ("oooo", 4))
  expect figures("""
    ooooo{valley}
    ooooo{valley}
    ###..{valley}
    ###..{valley}
    #####{valley.replace("o", "#")}
    """)
    == (walkable, 0, 0)
}

test "one hanging block makes two shafts of a gorge" {
  expect figures("""
    ooooooooooo
    ooooooooooo
    #....#....#
    #.........#
    #.........#
    ###########
    """)
    == (26, 0, 0)
}

test "a person can walk through a waterfall, but not through a sump" {
  (foot, counts) = each(("w", (16, 3, 0)), ("W", (8, 3, 8)))
  expect figures("""
    oooooooooooo
    oooooooooooo
    #####w####oo
    #....w....oo
    #....{foot}....oo
    ############
    """)
    == counts
}

test "a person can wade up a streamway, unless it's more than half under water" {
  (stream, counts) = each(("w", (7, 7, 0)), ("W", (0, 7, 7)))
  expect figures("""
    oooooooooo
    oooooooooo
    ########oo
    #.......oo
    #{stream.repeat(7)}oo
    ##########
    """)
    == counts
}

test "the waterfalls of hill 4 don't hide the passages behind them" {
  set_time_limit(120s)
  var world = Cave.new(4, 80, 42)
  while world.years < 15_000 {
    world.step()
    if world.years is 5000 | 10_000 {
      for _ in 0..3 { world.lower_valley() }
    }
  }

  expect 400 <= of(world.land, world.current).walkable.size <= 440
}

// The gorge, found slowly: the open cells in each stretch of seven that all see the sky.
fn plain_gorge(land: Hill) -> Set<Spot> {
  under_the_sky = Set.of(land.cells.spots().filter(spot => every y in 0..=spot.y {
    is_space(land, at(spot.x, y)) or land.cell(at(spot.x, y)).kind is :outdoors
  }))

  var found = Set<Spot>()
  for left in under_the_sky {
    seven = List.filled_by(7, right => at(left.x + right, left.y))
    if seven.all(spot => under_the_sky.has(spot)) {
      found.extend(seven.filter(spot => is_space(land, spot)))
    }
  }

  found
}

pub fn plain_outside(land: Hill) -> Set<Spot> {
  var outside = plain_gorge(land)
  outside.extend(land.cells.spots().filter(spot => land.cell(spot).kind is :outdoors))
  outside
}

// The spec's survey, done slowly: a person starts anywhere outdoors or in a gorge, and goes
// anywhere that they fit without swimming. Each cell that counts has the step that first reached
// it.
pub fn plain_survey(land: Hill, current: Flow) -> Map<Spot, Int> {
  outside = plain_outside(land)
  var places = land.cells.spots().filter(feet => {
    is_outside = outside.has(feet) or outside.has(at(feet.x, feet.y - 1))
    is_outside and has_headroom(land, current, outside, feet)
  })

  var visited = Set.of(places), counted = Map<Spot, Int>(), steps = 0
  while not places.is_empty() {
    for feet in replace(edit places, []) {
      for part in [feet, at(feet.x, feet.y - 1)] {
        if not outside.has(part) and not has_water(current, part) and not counted.has(part) {
          counted[part] = steps
        }
      }

      for next in sides(feet) {
        if has_headroom(land, current, outside, next) and visited.add(next) { places.push(next) }
      }
    }

    steps += 1
  }

  counted
}

pub fn has_headroom(land: Hill, current: Flow, outside: Set<Spot>, feet: Spot) -> Bool {
  [feet, at(feet.x, feet.y - 1)].all(part => {
    outside.has(part) or (is_space(land, part) and not is_flooded(current, part))
  })
}

fn is_space(land: Hill, spot: Spot) -> Bool {
  here = land.cell(spot)
  here.kind is :hollow | :stalactite | :stalagmite and here.stone < 992_000
}

// These don't ask `covers` or `is_wet`, since they would then agree with any mistake there.
fn is_flooded(current: Flow, spot: Spot) -> Bool {
  current.levels.level(spot) is some(level) and level + 1_000_000 * spot.y > 500_000
}

fn has_water(current: Flow, spot: Spot) -> Bool {
  is_flooded(current, spot) or current.passing.at(spot).volume >= 4000
}

// Compares every figure with one that's worked out from these walkable cells.
fn expect_figures(land: Hill, current: Flow, walkable: Map<Spot, Int>) {
  found = of(land, current)
  expect found.walkable == walkable

  roofless = plain_gorge(land)
  spaces = land.cells.spots().filter(spot => is_space(land, spot) and not roofless.has(spot))
  expect found.gorge == roofless and found.open_cells() == spaces.size
  expect found.wet == spaces.count(spot => has_water(current, spot))
  expect found.cut_off
    == spaces.count(spot => not has_water(current, spot) and not walkable.has(spot))
  expect found.dripstones == walkable.count((spot, _) => land.cell(spot).stone >= 100_000)

  var top = land.cells.rows, bottom = 0, tallest = 0
  for spot, _ in walkable {
    (top, bottom) = (min(top, spot.y), max(bottom, spot.y + 1))
    var height = 0
    while walkable.has(at(spot.x, spot.y + height)) { height += 1 }
    tallest = max(tallest, height)
  }

  expect (found.depth, found.tallest) == (max(bottom - top, 0), tallest)
}

test "it agrees with a plain survey all through a game" {
  set_time_limit(120s)
  var world = Cave.new(each(1..=3), 50, 32), most = 0
  for step in 1..=1600 {
    world.step()
    if step % 200 == 0 { world.lower_valley() }
    if step % 50 == 0 {
      walkable = plain_survey(world.land, world.current)
      expect_figures(world.land, world.current, walkable)
      most = max(most, walkable.size)
    }
  }

  expect most > 100
}

test "it agrees with a plain survey in hills of any shape" {
  for seed in 0..60 {
    land = jumble(seed)
    highest = water_table.find(land, 0).order.last_items(1)
    current = flow.follow(land, highest.map(spot => Source { spot, volume: 6000 }), seed % 6)
    expect_figures(land, current, plain_survey(land, current))
  }
}

// A hill with an uneven top, and any share of stone, dripstone and water under it.
pub fn worn_hill(seed: Int) -> (Hill, Flow) {
  var rng = random.new(seed), drawing = ""
  (stony, watery) = (0.3 * rng.float(), 0.6 * rng.float())
  for y in 0..8 {
    for _ in 0..16 {
      drawing.add(
        if rng.chance(stony * F64(y + 1) / 4.0) {
          "#"
        } else if y < 2 and rng.chance(0.7) {
          "o"
        } else if rng.chance(watery) {
          if rng.chance(0.5) { "w" } else { "W" }
        } else {
          "."
        }
      )
    }

    drawing.add("\n")
  }

  (sketched, current) = wet_hill_of(drawing)
  var land = sketched
  for _ in 0..4 {
    stone = if rng.chance(0.5) { cell.most_dripstone } else { cell.metre / 2 }
    land.cells.at(at(rng.below(16), rng.below(8))) = Cell { kind: :stalagmite, stone }
  }

  (land, current)
}

test "it agrees with a plain survey in hills that have lost any part of their roof" {
  var with_gorge_and_cave = 0
  for seed in 0..200 {
    (land, current) = worn_hill(seed)
    walkable = plain_survey(land, current)
    expect_figures(land, current, walkable)
    if plain_gorge(land).size > 0 and walkable.size > 0 { with_gorge_and_cave += 1 }
  }

  expect with_gorge_and_cave > 50
}

test "a hill with no stone over any of it has no cave, however deep or wet it is" (
  rows: [[Bool; 7]; 5],
) {
  lines = rows.map(row => row.map(is_deep => if is_deep { "W" } else { "." }).join(""))
  expect surveyed("ooooooo\n{lines.join("\n")}").open_cells() == 0
}

table Mark | symbol: Str {
  rock     | "#"
  air      | "."
  brook    | "w"
  sump     | "W"
}

test "a brook costs the player just the cells that it runs through" (rows: [[Mark; 6]; 4]) {
  drawing = "oo######\n" + rows.map(row => "oo" + row.map(mark => mark.symbol).join("")).join("\n")
  without_brooks = surveyed(drawing.replace("w", ".")).walkable.keys()
  expect Set.of(surveyed(drawing).walkable.keys())
    == Set.of(without_brooks.filter(spot => drawing.lines()[spot.y][spot.x] != 'w'))
}
