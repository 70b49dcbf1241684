import ./flow { Source }
import ./sketch { at, hill_of }

fn total_stone(land: Hill) -> Int { land.cells.spots().list().sum(spot => land.cell(spot).stone) }

fn chamber() -> Hill {
  hill_of("""
    ########
    #...####
    #...####
    #...111~
    ########
    """)
}

test "saturated water wears nothing, in a crack or in a chamber" {
  var wear = grid.filled<Stone>(8, 5, 0), saturated = Water { volume: 900_000, hunger: 0 }
  erode(chamber(), each(at(2, 2), at(5, 3)), each(true, false), edit saturated, edit wear)
  expect wear == grid.filled<Stone>(8, 5, 0)
}

test "a torrent wears the roof, the floor and both walls, and a brook only what's beside it" {
  (volume, faces) =
    each((90_000, [at(1, 0), at(0, 3), at(4, 3), at(1, 4)][..]), (9000, [at(0, 3), at(1, 4)][..]))
  var wear = grid.filled<Stone>(8, 5, 0), passing = water.fresh(volume)
  erode(chamber(), at(1, 3), true, edit passing, edit wear)
  expect wear.spots().filter(spot => wear.at(spot) > 0) == faces
}

test "a trickle is saturated partway along a crack, and leaves the rest alone" {
  land = hill_of("1".repeat(120) + "~")
  trickle = flow.follow(land, [Source { spot: at(0, 0), volume: 300 }], 1)
  expect trickle.wear.at(at(0, 0)) > trickle.wear.at(at(2, 0)) > 0
  expect trickle.wear.at(at(100, 0)) == 0 and trickle.outflow == Water { volume: 300, hunger: 0 }
}

test "the wider of two cracks steals the flow, and the water carries off just what the hill loses" {
  var land = hill_of("""
    ####3#####
    #1113222##
    #1#####2##
    #1#####2##
    #........~
    """)
  sources = [Source { spot: at(4, 0), volume: 20_000 }]
  var shares = List<Int>()
  for _ in 0..100 {
    step = flow.follow(land, sources, 0)
    shares.push(step.passing.at(at(7, 3)).volume)
    before = total_stone(land)
    apply(edit land, step.wear)
    expect before - total_stone(land) == water.fresh(20_000).hunger - step.outflow.hunger
  }

  expect shares[0] == 16_000 and shares.is_sorted() and shares[99] > 19_000
}

// The wear on one face when a stream of fresh water passes through a spot.
fn wear_on(land: Hill, face: Spot, spot: Spot, is_flooded: Bool) -> Stone {
  var wear = grid.filled<Stone>(land.cells.columns, land.cells.rows, 0)
  var passing = water.fresh(90_000)
  erode(land, spot, is_flooded, edit passing, edit wear)
  wear.at(face)
}

test "a roof wears faster under water, and the water table says when that is" {
  land = hill_of("""
    ###
    #.~
    #.#
    """)
  roof = at(1, 0)
  expect wear_on(land, roof, at(1, 1), true) > wear_on(land, roof, at(1, 1), false)

  // The first of these cells is in the air, and the second is a pool.
  (spot, is_flooded) = each((at(1, 1), false), (at(1, 2), true))
  step = flow.follow(land, [Source { spot, volume: 90_000 }], 0)
  wall = spot.moved(-1, 0)
  expect step.wear.at(wall) == wear_on(land, wall, spot, is_flooded)
  expect step.wear.at(wall) != wear_on(land, wall, spot, not is_flooded)
}

test "softer stone wears faster, and so does nearer stone" {
  var soft = chamber()
  soft.softness.at(at(1, 0)) = 1.5
  usual = wear_on(chamber(), at(1, 0), at(1, 3), true)
  expect wear_on(soft, at(1, 0), at(1, 3), true) > usual
  expect wear_on(chamber(), at(1, 0), at(1, 1), true) > usual
}

test "water wears nothing once it's outdoors, or across the open air" {
  land = hill_of("""
    #. #
    ##~#
    """)
  expect wear_on(land, at(3, 0), at(each(1, 2), 0), false) == 0
  expect wear_on(land, at(0, 0), at(1, 0), false) > 0
}
