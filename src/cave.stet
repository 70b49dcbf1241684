// The hill through time, with the things that the player controls.
import random
import ./collapse
import ./dripstone
import ./erosion
import ./flow { Flow, Source }
import ./geology { Columns, Rows }
import ./grid { Spot }
import ./hill { Hill }

pub const years_per_step = 10

pub table Rain | amount: Size {
  drought      | 0
  light        | 1
  steady       | 2
  heavy        | 3
  monsoon      | 5
}

pub const stream_count = 3
pub type Stream = Size where it < stream_count

// For each unit of rain, the water that seeps into every sink.
const seepage = 120

// For each unit of rain, the water in a stream. A larger hill has more, so that its caves take
// about as long to open.
fn stream_volume(land: Hill) -> Int { 3500 + 55 * (land.cells.columns + land.cells.rows) }

pub type Cave {
  pub readonly land: Hill,
  // Each stream's position in the hill's list of sinks.
  pub readonly streams: [Size; stream_count],
  pub readonly rain: Rain,
  pub readonly years: Int = 0,
  // How many cells of roof have fallen.
  pub readonly roof_falls: Size = 0,
  // This is worked out again after every change, so it's right even while time stands still.
  pub readonly current: Flow,
  rng: random.Rng,
}

pub fn Cave.new(seed: Int, columns: Columns, rows: Rows) -> Cave {
  land = geology.new_hill(seed, columns, rows)
  streams: [Size; stream_count] = [
    land.sinks.size / 6,
    land.sinks.size / 2,
    land.sinks.size * 3 / 4,
  ]
  current = flow_of(land, streams, :steady)
  Cave { land, streams, rain: :steady, current, rng: random.stream(seed, 1) }
}

fn flow_of(land: Hill, streams: [Size], rain: Rain) -> Flow {
  sources = List.filled_by(land.sinks.size, sink => Source {
    spot: land.sinks[sink],
    volume: rain.amount * (seepage + stream_volume(land) * streams.count(other => other == sink)),
  })

  flow.follow(land, sources, rain.amount)
}

fn Cave.refresh(edit self) { @current = flow_of(@land, @streams, @rain) }

pub fn Cave.step(edit self) {
  erosion.apply(edit @land, @current.wear)
  @roof_falls += collapse.settle(edit @land, @current, edit @rng)
  dripstone.grow(edit @land, @current, @rain.amount)
  @years += years_per_step
  @refresh()
}

pub fn Cave.sink_of(self, stream: Stream) -> Spot { @land.sinks[@streams[stream]] }

// Moves a stream this many sinks to the right, if there's a sink there.
pub fn Cave.move_stream(edit self, stream: Stream, by_sinks: Int) {
  sink = @streams[stream] + by_sinks
  if 0 <= sink < @land.sinks.size {
    @streams[stream] = sink
    @refresh()
  }
}

// Makes the rain this many grades heavier, if there's such a grade.
pub fn Cave.change_rain(edit self, by_grades: Int) {
  @rain = Rain.all.get(Int(@rain) + by_grades) else return
  @refresh()
}

pub fn Cave.lower_valley(edit self) {
  @land.lower_valley()
  @refresh()
}
