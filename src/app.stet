// The state of a game, and what the player can do to it.
import ./cave { Cave, Stream }
import ./geology

// The steps that pass in each tick of the clock.
pub table Speed | steps: Size {
  normal        | 1
  fast          | 5
}

pub type App {
  pub world: Cave,
  // The stream that the arrow keys move.
  pub selected: Stream = 0,
  pub readonly speed: Speed = :normal,
  pub readonly is_paused: Bool = false,
  // This drives the animation.
  pub readonly ticks: Size = 0,
}

// The hill is made to fill a picture of this many characters. If that's outside the sizes that a
// hill can have, the nearest size is stretched to fit.
pub fn App.new(seed: Int, columns: Int, rows: Int) -> App {
  App {
    world: Cave.new(
      seed,
      columns.clamp(geology.min_columns, geology.max_columns),
      (2 * rows).clamp(geology.min_rows, geology.max_rows),
    ),
  }
}

pub fn App.tick(edit self) {
  if @is_paused { return }
  @ticks += 1
  for _ in 0..@speed.steps { @world.step() }
}

pub fn App.select_next(edit self) { @selected = (@selected + 1) % cave.stream_count }
pub fn App.toggle_pause(edit self) { @is_paused = not @is_paused }

pub fn App.toggle_speed(edit self) {
  @speed = if @speed is :fast { :normal } else { :fast }
}
