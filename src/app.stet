// The state of a game, and what the player can do to it.
import ./geology
import ./hill { Hill }

pub type App { pub readonly land: Hill }

// The hill is made to fill a picture of this many characters. If that's outside the sizes that a
// hill can have, the nearest size is stretched to fit.
pub fn App.new(seed: Int, columns: Int, rows: Int) -> App {
  App {
    land: geology.new_hill(
      seed,
      columns.clamp(geology.min_columns, geology.max_columns),
      (2 * rows).clamp(geology.min_rows, geology.max_rows),
    ),
  }
}
