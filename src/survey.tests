import ./cave { Cave }
import ./cell { Cell }
import ./flow { Source }
import ./sketch { at, hill_of }

// A passage from the valley to a tall chamber, with a pool in its floor and a sealed room behind.
fn sample() -> Hill {
  hill_of("""
    #########  #
    #..#..###  #
    #..1..###  #
    ####.....  #
    ####.....  #
    ######.##~~~
    ############
    """)
}

test "every open cell is walkable, wet or out of reach" {
  found = of(sample(), flow.follow(sample(), [], 0))
  expect (found.walkable.size, found.wet, found.out_of_reach) == (14, 1, 4)
  expect (found.depth, found.tallest, found.dripstones) == (4, 4, 0)
  expect found.verdict(sample()) == "A fox's den"
}

test "a brook takes up the headroom in a low passage, and a trickle doesn't" {
  (volume, walkable) = each((flow.brook, 0), (flow.brook - 1, 14))
  found = of(sample(), flow.follow(sample(), [Source { spot: at(4, 4), volume }], 0))
  expect found.walkable.size == walkable
  expect (found.verdict(sample()) == "No way in") == (walkable == 0)
}

test "a small stalactite is a sight, and a grown one or rubble is in the way" {
  (filling, walkable, dripstones) = each(
    (Cell { kind: :stalactite, stone: cell.metre / 2 }, 14, 1),
    (Cell { kind: :stalactite, stone: cell.most_dripstone }, 2, 0),
    (Cell { kind: :rubble, stone: 1 }, 2, 0),
  )
  var land = sample()
  land.cells.at(at(7, 3)) = filling
  found = of(land, flow.follow(land, [], 0))
  expect (found.walkable.size, found.dripstones) == (walkable, dripstones)
}

// The spec's survey, done slowly: a person starts in the corner of the sky, and goes anywhere that
// they fit.
fn plain_survey(world: Cave) -> Set<Spot> {
  var visited = Set.of([at(0, 1)]), waiting: List<Spot> = [at(0, 1)], counted = Set<Spot>()
  while waiting.pop() is some(feet) {
    for part in [feet, at(feet.x, feet.y - 1)] {
      if world.land.cell(part).kind is not :outdoors { counted.add(part) }
    }

    for (x, y) in [
      (feet.x - 1, feet.y),
      (feet.x + 1, feet.y),
      (feet.x, feet.y - 1),
      (feet.x, feet.y + 1),
    ] {
      fits = is_passable(world, at(x, y)) and is_passable(world, at(x, y - 1))
      if fits and visited.add(at(x, y)) { waiting.push(at(x, y)) }
    }
  }

  counted
}

fn is_passable(world: Cave, spot: Spot) -> Bool {
  here = world.land.cell(spot)
  match here.kind {
    :outdoors => true
    :rock | :crack | :rubble => false
    :hollow | :stalactite | :stalagmite => here.stone < 992_000 and not world.current.is_wet(spot)
  }
}

test "it agrees with a plain survey all through a game" {
  set_time_limit(120s)
  var world = Cave.new(each(1..=3), 50, 32), most = 0
  for step in 1..=1600 {
    world.step()
    if step % 200 == 0 { world.lower_valley() }
    if step % 50 == 0 {
      found = of(world.land, world.current)
      expect Set.of(found.walkable.keys()) == plain_survey(world)
      most = max(most, found.walkable.size)
    }
  }

  expect most > 100
}
