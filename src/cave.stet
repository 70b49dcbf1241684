// The hill through time, with the things that the player controls.
import random
import ./collapse
import ./dripstone
import ./erosion
import ./flow { Flow, Source }
import ./geology { Columns, Rows }
import ./grid { Spot }
import ./hill { Hill }

pub const years_per_step = 10

pub table Rain | amount: Size {
  drought      | 0
  light        | 1
  steady       | 2
  heavy        | 3
  monsoon      | 5
}

pub const stream_count = 3
pub type Stream = Size where it < stream_count

// For each unit of rain, the water that seeps into every sink.
const seepage = 120

// For each unit of rain, the water in a stream. A larger hill has more, so that its caves take
// about as long to open.
fn stream_volume(land: Hill) -> Int { 3500 + 55 * (land.cells.columns + land.cells.rows) }

pub type Cave {
  pub readonly land: Hill,
  // Each stream's position in the hill's list of sinks.
  pub readonly streams: [Size; stream_count],
  pub readonly rain: Rain,
  pub readonly years: Int = 0,
  // How many cells of roof have fallen.
  pub readonly roof_falls: Size = 0,
  // This is worked out again after every change, so it's right even while time stands still.
  pub readonly current: Flow,
  rng: random.Rng,
}
  claim @current == flow_of(@land, @streams, @rain)
  claim every sink in @streams { sink < @land.sinks.size }
  // All the rain comes out in the valley, and carries just the stone that the hill is losing.
  claim @current.outflow.volume == rain_on(@land, @rain)
  claim erosion.total(@current.wear) == 14 * @current.outflow.volume - @current.outflow.hunger

// What seeps into every sink, and the three streams.
spec fn rain_on(land: Hill, rain: Rain) -> Int {
  rain.amount * (seepage * land.sinks.size + stream_count * stream_volume(land))
}

pub fn Cave.new(seed: Int, columns: Columns, rows: Rows) -> Cave {
  land = geology.new_hill(seed, columns, rows)
  streams: [Size; stream_count] = [
    land.sinks.size / 6,
    land.sinks.size / 2,
    land.sinks.size * 3 / 4,
  ]

  // Without this step, the proof that every stream has a sink needs a long search.
  prove streams[0] <= streams[1] <= streams[2] < land.sinks.size
  current = flow_of(land, streams, :steady)
  Cave { land, streams, rain: :steady, current, rng: random.stream(seed, 1) }
}

fn flow_of(land: Hill, streams: [Size; stream_count], rain: Rain) -> Flow {
  claim if streams.all(sink => sink < land.sinks.size) {
    result.outflow.volume == rain_on(land, rain)
  }

  claim erosion.total(result.wear) == 14 * result.outflow.volume - result.outflow.hunger

  sources = List.filled_by(land.sinks.size, sink => Source {
    spot: land.sinks[sink],
    volume: rain.amount * (seepage + stream_volume(land) * streams.count(other => other == sink)),
  })

  proof volumes_add_up(sources, streams, rain.amount * seepage, rain.amount * stream_volume(land))
  flow.follow(land, sources, rain.amount)
}

pub fn Cave.step(edit self) {
  claim @streams == old @streams and @rain == old @rain and @years == old @years + 10
  claim hill.closes_no_way(old @land, @land)

  // Dripstone only grows in the rain, and where it had drained.
  claim every spot: Spot {
    if @land.cell(spot).is_dripstone() and @land.cell(spot).stone > (old @land).cell(spot).stone {
      @rain is not :drought and flow.has_drained(old @current, spot)
    }
  }

  claim dripstone.is_all_held(@land)

  // Bedrock loses just the stone that the water carries off, unless it's a roof that may fall.
  claim every spot: Spot {
    if collapse.is_rock((old @land).cell(spot))
        and not collapse.may_fall(@land, old @current, spot) {
      left = (old @land).cell(spot).stone - erosion.lost_at((old @current).wear, spot)
      left == 0 or (collapse.is_rock(@land.cell(spot)) and @land.cell(spot).stone == left)
    }
  }

  erosion.apply(edit @land, @current.wear)
  @roof_falls += collapse.settle(edit @land, @current, edit @rng)
  dripstone.grow(edit @land, @current, @rain.amount)
  @years += years_per_step
  @current = flow_of(@land, @streams, @rain)
}

pub fn Cave.sink_of(self, stream: Stream) -> Spot { @land.sinks[@streams[stream]] }

// Moves a stream this many sinks to the right, if there's a sink there.
pub fn Cave.move_stream(edit self, stream: Stream, by_sinks: Int) {
  claim identical(self, Cave { ..old self, streams: @streams, current: @current })

  sink = @streams[stream] + by_sinks
  if 0 <= sink < @land.sinks.size {
    @streams[stream] = sink
    @current = flow_of(@land, @streams, @rain)
  }
}

// Makes the rain this many grades heavier, if there's such a grade.
pub fn Cave.change_rain(edit self, by_grades: Int) {
  claim identical(self, Cave { ..old self, rain: @rain, current: @current })

  @rain = Rain.all.get(Int(@rain) + by_grades) else return
  @current = flow_of(@land, @streams, @rain)
}

pub fn Cave.lower_valley(edit self) {
  claim identical(self, Cave { ..old self, land: @land, current: @current })
  claim hill.closes_no_way(old @land, @land)

  @land.lower_valley()
  @current = flow_of(@land, @streams, @rain)
}

proof fn volumes_add_up(sources: [Source], streams: [Size; stream_count], seep: Int, stream: Int) {
  require every sink, source in sources {
    source.volume == seep + stream * streams.count(other => other == sink)
  }

  claim sources.sum(source => source.volume)
    == seep * sources.size + stream * streams.count(sink => sink < sources.size)

  if sources.size > 0 {
    volumes_add_up(sources[..sources.size - 1], streams, seep, stream)
  }
}
