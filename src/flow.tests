import ./geology
import ./sketch { at, hill_of, jumble, plain_width, sides }

fn stream_at(spot: Spot) -> List<Source> { [Source { spot, volume: 50_000 }] }

// Water that's placed by hand: its depth over each cell's floor, and the volume that runs through.
pub fn placed(depths: Grid<Int>, volumes: Grid<Amount>) -> Flow {
  (columns, rows) = (volumes.columns, volumes.rows)
  Flow {
    levels: water_table.standing_at(depths),
    passing: grid.filled_by(columns, rows, spot => water.fresh(volumes.at(spot))),
    wear: grid.filled<cell.Stone>(columns, rows, 0),
    outflow: Water {},
  }
}

test "at a fork, the wider crack takes most of the water, and a dead end takes none" {
  land = hill_of("""
    ###1####
    #.12244#
    ####3#4#
    #3#1111~
    """)
  flow = follow(land, stream_at(at(3, 0)), 0)
  expect flow.passing.at(at(4, 1)).volume == 50_000
  expect flow.passing.at(at(4, 2)).volume > flow.passing.at(at(5, 1)).volume
  expect flow.passing.at(each(at(2, 1), at(1, 1), at(3, 3), at(1, 3))).volume == 0
  expect flow.outflow.volume == 50_000
}

test "two cracks with the same drop share by the squares of their widths" {
  land = hill_of("""
    ##5###
    #152##
    #.#.##
    #....~
    """)
  flow = follow(land, stream_at(at(2, 0)), 0)
  expect flow.passing.at(at(1, 1)).volume == 10_000 and flow.passing.at(at(3, 1)).volume == 40_000
}

test "two cracks of the same width share by their drops" {
  land = hill_of("""
    11~
    199
    """)

  // In this rain the level rises 6 cm in a crack of 1 cm, and 2 cm in one of 9. So it's 12 cm at
  // the stream, 6 cm beside it and 10 cm below it, and the drops are about three to one.
  flow = follow(land, stream_at(at(0, 0)), 1)
  expect flow.passing.at(at(1, 0)).volume == 37_501 and flow.passing.at(at(0, 1)).volume == 12_499
}

test "both branches of a fork get water that's as fresh as the rest" {
  flow = follow(hill_of("11~\n199"), stream_at(at(0, 0)), 1)
  expect flow.passing.at(at(1, 0)) == Water { volume: 37_501, hunger: 521_997 }
  expect flow.passing.at(at(0, 1)) == Water { volume: 12_499, hunger: 173_980 }
}

test "a stream that backs up to the top of the hill still doesn't run off across the sky" {
  land = hill_of("""
    #          #
    #1######## #
    #111111111~~
    """)
  flow = follow(land, stream_at(at(1, 1)), 5)
  expect flow.levels.covers(at(1, 1)) and flow.passing.at(at(5, 2)).volume == 50_000
  expect flow.passing.at(at(each(1..=10), 0)).volume == 0
}

test "a dip fills until it overflows, and the chamber above it stays dry" {
  land = hill_of("""
    .#######
    ...#####
    ..#....~
    #...####
    """)
  flow = follow(land, stream_at(at(0, 0)), 1)
  expect flow.levels.covers(each(at(1, 3), at(2, 3), at(3, 3)))
  expect flow.is_wet(at(0, 1)) and flow.is_wet(at(5, 2)) and not flow.is_wet(at(2, 1))
  expect flow.outflow.volume == 50_000
}

test "rain raises the water table in tight rock" {
  land = hill_of("""
    ..##############
    ..##############
    111111111111111~
    """)
  expect not follow(land, [], 0).is_wet(at(0, 1))
  expect follow(land, [], 5).is_wet(at(0, 0))
}

test "all the water that enters a hill reaches the river" (seed: Int, volume: u16, rain: u8) {
  land = geology.new_hill(seed, 60, 32)
  sources = land.sinks.map(spot => Source { spot, volume })
  expect follow(land, sources, Int(rain) % 6).outflow.volume == Int(volume) * sources.size
}

// Streams of many sizes, in one of every five cells that are joined to the river.
fn scattered_sources(land: Hill) -> List<Source> {
  levels = water_table.find(land, 0)
  land.cells.spots()
    .filter(spot => levels.level(spot) is not none and (spot.x + 2 * spot.y) % 5 == 0)
    .map(spot => Source { spot, volume: 100 * spot.x * spot.x + spot.y })
}

// How strongly the rule says that water is drawn from one cell to the next.
fn plain_pull(land: Hill, flow: Flow, from: Spot, to: Spot) -> F64 {
  start = flow.levels.level(from) else return 0.0
  end = flow.levels.level(to) else return 0.0
  F64(plain_width(land, to) / 10).powi(2) * F64(max(start - end, 0))
}

// The water that the rule sends from one cell to the next, before any rounding.
fn plain_share(land: Hill, flow: Flow, from: Spot, to: Spot) -> F64 {
  pull = plain_pull(land, flow, from, to)
  if pull == 0.0 { return 0.0 }
  var whole = 0.0
  for side in sides(from) { whole += plain_pull(land, flow, from, side) }
  F64(flow.passing.at(from).volume) * pull / whole
}

test "in hills of any shape, each cell gets just what its neighbors owe it by width and drop" {
  for seed in 0..60 {
    land = jumble(seed)
    sources = scattered_sources(land)
    flow = follow(land, sources, seed % 6)
    for spot in land.cells.spots() {
      var due = F64(sources.filter(source => source.spot == spot).sum(source => source.volume))
      var roundings = 0.0
      for side in sides(spot) {
        share = plain_share(land, flow, side, spot)
        due += share
        if share > 0.0 { roundings += 1.0 }
      }

      expect (F64(flow.passing.at(spot).volume) - due).abs() <= roundings
    }
  }
}

// How much more stone each unit of water can hold as it leaves each cell. Two cells may wear the
// same stone, so they take their turns from the highest level down.
fn freshness_on_leaving(land: Hill, flow: Flow) -> Grid<F64> {
  var freshness = grid.filled(land.cells.columns, land.cells.rows, 0.0)
  var wear = grid.filled<cell.Stone>(land.cells.columns, land.cells.rows, 0)
  for spot in flow.levels.order.reversed() {
    var here = copy flow.passing.at(spot)
    if here.volume == 0 { continue }
    erosion.erode(land, spot, flow.levels.covers(spot), edit here, edit wear)
    freshness.at(spot) = F64(here.hunger) / F64(here.volume)
  }

  freshness
}

test "in hills of any shape, each cell's water is as fresh as what its neighbors hand on" {
  for seed in 0..60 {
    land = jumble(seed)
    sources = scattered_sources(land)
    flow = follow(land, sources, seed % 6)
    freshness = freshness_on_leaving(land, flow)
    for spot in land.cells.spots() {
      var due =
        14.0 * F64(sources.filter(source => source.spot == spot).sum(source => source.volume))
      var roundings = 0.0
      for side in sides(spot) {
        share = plain_share(land, flow, side, spot)
        if share == 0.0 { continue }
        due += share * freshness.at(side)

        // A share is rounded to a whole unit of water, and then so is its hunger.
        roundings += freshness.at(side) + 1.0
      }

      expect (F64(flow.passing.at(spot).hunger) - due).abs() <= roundings
    }
  }
}

test "in hills of any shape, all the water comes out, with just the stone that it took" {
  for seed in 0..60 {
    land = jumble(seed)
    sources = scattered_sources(land)
    flow = follow(land, sources, seed % 6)
    fallen = sources.sum(source => source.volume)
    dissolved = land.cells.spots().list().sum(spot => flow.wear.at(spot))
    expect flow.outflow == Water { volume: fallen, hunger: 14 * fallen - dissolved }
    expect land.cells.spots().all(spot => flow.wear.at(spot) <= land.cell(spot).stone)
  }
}

test "a cell is dry, wet or, while it's solid, neither" {
  land = hill_of("""
    ######
    #....~
    ##.###
    """)
  (volume, has_brook) = each((3999, false), (4000, true))
  flow = follow(land, [Source { spot: at(1, 1), volume }], 1)
  expect flow.is_wet(at(3, 1)) == has_brook and flow.is_dry(at(3, 1)) != has_brook
  expect flow.is_wet(at(2, 2)) and not flow.is_dry(at(2, 2))
  expect not flow.is_wet(at(2, 0)) and not flow.is_dry(at(2, 0))
}
