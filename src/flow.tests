import ./geology
import ./sketch { at, hill_of }

fn stream_at(spot: Spot) -> List<Source> { [Source { spot, volume: 50_000 }] }

test "at a fork, the wider crack takes most of the water, and a dead end takes none" {
  land = hill_of("""
    ###1####
    #.12244#
    ####3#4#
    #3#1111~
    """)
  flow = follow(land, stream_at(at(3, 0)), 0)
  expect flow.passing.at(at(4, 1)).volume == 50_000
  expect flow.passing.at(at(4, 2)).volume > flow.passing.at(at(5, 1)).volume
  expect flow.passing.at(each(at(2, 1), at(1, 1), at(3, 3), at(1, 3))).volume == 0
  expect flow.outflow.volume == 50_000
}

test "two cracks with the same drop share by the squares of their widths" {
  land = hill_of("""
    ##5###
    #152##
    #.#.##
    #....~
    """)
  flow = follow(land, stream_at(at(2, 0)), 0)
  expect flow.passing.at(at(1, 1)).volume == 10_000 and flow.passing.at(at(3, 1)).volume == 40_000
}

test "a dip fills until it overflows, and the chamber above it stays dry" {
  land = hill_of("""
    .#######
    ...#####
    ..#....~
    #...####
    """)
  flow = follow(land, stream_at(at(0, 0)), 1)
  expect flow.levels.covers(each(at(1, 3), at(2, 3), at(3, 3)))
  expect flow.is_wet(at(0, 1)) and flow.is_wet(at(5, 2)) and not flow.is_wet(at(2, 1))
  expect flow.outflow.volume == 50_000
}

test "rain raises the water table in tight rock" {
  land = hill_of("""
    ..##############
    ..##############
    111111111111111~
    """)
  expect not follow(land, [], 0).is_wet(at(0, 1))
  expect follow(land, [], 5).is_wet(at(0, 0))
}

test "all the water that enters a hill reaches the river" (seed: Int, volume: u16, rain: u8) {
  land = geology.new_hill(seed, 60, 32)
  sources = land.sinks.map(spot => Source { spot, volume })
  expect follow(land, sources, Int(rain) % 6).outflow.volume == Int(volume) * sources.size
}
