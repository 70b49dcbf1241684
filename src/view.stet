// What the screen shows, and what each key does.
import extra/term_ui as ui
import ./app { App }
import ./picture

// The rows of the screen that the picture doesn't have.
const text_rows = 1

// Starts a game whose hill fills a screen of this many columns and rows.
pub fn new_app(seed: Int, screen: (Int, Int)) -> App {
  App.new(seed, screen.0, screen.1 - text_rows)
}

// This runs again after every key or timer, so change the state only inside a handler, such as
// `if ui.is_pressed(…)` or `if ui.every(…)`.
pub fn show(edit game: App) {
  ui.canvas((edit frame) => picture.draw(edit frame, game.land))
  if ui.is_pressed(:char('q'), help: "quit") { ui.quit() }
  ui.key_help()
}
