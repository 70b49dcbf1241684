import ./water

// What a player can do to a cave. Waiting takes a century, and true is to the right, or more rain.
pub type Action = wait | move(Stream, Bool) | rain(Bool) | lower

pub fn act(edit world: Cave, action: Action) {
  match action {
    :wait => for _ in 0..10 { world.step() }
    :move(stream, is_right) => world.move_stream(stream, if is_right { 1 } else { -1 })
    :rain(is_more) => world.change_rain(if is_more { 1 } else { -1 })
    :lower => world.lower_valley()
  }
}

// A cave in this hill, with all three streams in one sink.
pub fn in_hill(take land: Hill, sink: Spot, rain: Rain) -> Cave {
  land.sinks = [sink]
  current = flow_of(land, [0, 0, 0], rain)
  Cave { land, streams: [0, 0, 0], rain, current, rng: random.new(1) }
}

fn run_for(edit world: Cave, years: Int) {
  for _ in 0..years / years_per_step { world.step() }
}

fn count(world: Cave, test_spot: fn(Spot) -> Bool) -> Int {
  world.land.cells.spots().filter(test_spot).size
}

fn open_cells(world: Cave) -> Int { count(world, spot => world.land.cell(spot).is_open()) }

// All the rain comes out in the valley, carrying just the stone that it's taking from the hill.
fn expect_balance(world: Cave) {
  fallen = world.rain.amount * (seepage * world.land.sinks.size + 3 * stream_volume(world.land))
  dissolved = world.land.cells.spots().list().sum(spot => world.current.wear.at(spot))
  expect world.current.outflow.volume == fallen
  expect world.current.outflow.hunger == fallen * water.solubility - dissolved
}

test "water and stone balance, whatever the player does" (seed: Int, actions: [Action; 12]) {
  var world = Cave.new(seed, 40, 28)
  for action in actions {
    act(edit world, action)
    expect_balance(world)
  }
}

test "they still balance when a monsoon has eaten most of the hill" {
  set_time_limit(120s)
  var world = Cave.new(each(1, 2), 40, 28)
  world.change_rain(2)
  for step in 0..3000 {
    if step % 200 == 199 { world.lower_valley() }
    if step % 130 == 0 { world.move_stream(step % 3, step / 130 % 2 * 2 - 1) }
    world.step()
    expect_balance(world)
  }

  expect not world.land.can_lower_valley() and open_cells(world) > 250
}

test "caves open within a few thousand years, but not in a drought" {
  var world = Cave.new(each(1..4), 80, 42), parched = copy world
  parched.change_rain(-2)
  young = parched.land
  run_for(edit world, 3000)
  run_for(edit parched, 100)
  expect open_cells(world) > 40 and parched.land.cells == young.cells
}

test "lowering the valley drains the hill" {
  var world = Cave.new(1, 80, 42)
  flooded = count(world, spot => world.current.levels.covers(spot))
  for _ in 0..6 { world.lower_valley() }
  expect count(world, spot => world.current.levels.covers(spot)) < flooded * 2 / 3
}

test "each grade of rain brings more water, and a higher water table" {
  var world = Cave.new(1, 80, 42), volumes = List<Int>(), flooded = List<Int>()
  world.change_rain(-2)
  for _ in Rain.all {
    volumes.push(world.current.outflow.volume)
    flooded.push(count(world, spot => world.current.levels.covers(spot)))
    world.change_rain(1)
  }

  expect volumes[0] == 0 and flooded[0] > 0
  for grade in 1..Rain.all.size {
    expect volumes[grade] > volumes[grade - 1] and flooded[grade] > flooded[grade - 1]
  }
}

// How much the dripstone grows in one step, in the cells where it does.
fn dripped_in_a_step(take world: Cave) -> Int {
  before = world.land
  world.step()
  world.land.cells.spots()
    .filter(spot => world.land.cell(spot).is_dripstone())
    .sum(spot => max(world.land.cell(spot).stone - before.cell(spot).stone, 0))
}

test "a drained cave drips faster in heavier rain, and not at all in a drought" {
  // Lowering this hill's valley leaves a wide chamber with no stream on its floor.
  var world = Cave.new(2, 40, 28)
  run_for(edit world, 8000)
  for _ in 0..5 { world.lower_valley() }
  world.change_rain(-2)
  expect dripped_in_a_step(world) == 0
  world.change_rain(1)
  light = dripped_in_a_step(world)
  world.change_rain(1)
  expect dripped_in_a_step(world) > light > 0
}

test "a stream takes its water with it, and stops at the last sink on either side" {
  var world = Cave.new(1, 80, 42)
  start = world.sink_of(0)
  expect world.current.is_wet(start)
  for _ in 0..50 { world.move_stream(0, 1) }
  expect world.sink_of(0) == world.land.sinks.last()
  expect world.current.is_wet(world.sink_of(0)) and not world.current.is_wet(start)
  for _ in 0..50 { world.move_stream(0, -1) }
  expect world.sink_of(0) == world.land.sinks.first()
}

test "streams that share a sink all pour into it" {
  var world = Cave.new(1, 80, 42)
  for stream in 0..stream_count {
    for _ in 0..50 { world.move_stream(stream, -1) }
  }

  expect world.current.passing.at(world.sink_of(0)).volume
    == 2 * (seepage + 3 * stream_volume(world.land))
  expect_balance(world)
}

test "dripstone grows and roofs fall, but only where it has drained" {
  set_time_limit(120s)
  var world = Cave.new(each(1, 2), 60, 36), has_dripstone = false
  for step in 1..=1500 {
    if step % 500 == 0 {
      for _ in 0..4 { world.lower_valley() }
    }

    before = world
    world.step()
    for spot in world.land.cells.spots() {
      (was, now) = (before.land.cell(spot), world.land.cell(spot))
      if now.is_dripstone() and now.stone > was.stone {
        has_dripstone = true
        expect not before.current.is_wet(spot)
      }

      has_fallen =
        was.is_bedrock() and not now.is_bedrock() and was.stone > before.current.wear.at(spot)
      if has_fallen { expect not before.current.is_wet(spot.below()) }
    }
  }

  expect has_dripstone and world.roof_falls > 0
}
