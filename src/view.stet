// What the screen shows, and what each key does.
import extra/term_ui as ui
import extra/tui { Run, Style }
import ./app { App }
import ./cave
import ./picture

// The rows of the screen that the picture doesn't have.
const text_rows = 2

const tick = 100ms

const game_keys = [
  ("1-3 ←→", "stream"),
  ("↑↓", "rain"),
  ("v", "valley"),
  ("space", "pause"),
  ("f", "fast"),
  ("q", "quit"),
]

const strong = Style { bold: true }

// Starts a game whose hill fills a screen of this many columns and rows.
pub fn new_app(seed: Int, screen: (Int, Int)) -> App {
  App.new(seed, screen.0, screen.1 - text_rows)
}

// This runs again after every key or timer, so change the state only inside a handler, such as
// `if ui.is_pressed(…)` or `if ui.every(…)`.
pub fn show(edit game: App) {
  handle_game_keys(edit game)
  if ui.is_pressed(:char('q')) { ui.quit() }
  if ui.every("tick", tick) { game.tick() }

  status_line(game)
  ui.canvas((edit frame) => picture.draw(edit frame, game))
  key_line(game_keys)
}

fn handle_game_keys(edit game: App) {
  for stream in 0..cave.stream_count {
    if ui.is_pressed(:char(Char(u8('1' + stream)))) { game.selected = stream }
  }

  if ui.is_pressed(:tab) { game.select_next() }
  if ui.is_pressed(:left) { game.world.move_stream(game.selected, -1) }
  if ui.is_pressed(:right) { game.world.move_stream(game.selected, 1) }
  if ui.is_pressed(:up) { game.world.change_rain(1) }
  if ui.is_pressed(:down) { game.world.change_rain(-1) }
  if ui.is_pressed(:char('v')) { game.world.lower_valley() }
  if ui.is_pressed(:char(' ')) { game.toggle_pause() }
  if ui.is_pressed(:char('f')) { game.toggle_speed() }
}

fn status_line(game: App) {
  world = game.world
  pace = if game.is_paused { "paused" } else if game.speed is :fast { "fast" } else { "" }
  grade = Int(world.rain)
  gauge = "●".repeat(grade) + "○".repeat(cave.Rain.all.size - 1 - grade)
  runs = [
    Run { text: " Year {world.years.with_commas().pad_end(7)} ", style: strong },
    Run { text: pace.pad_end(8), style: Style { color: :yellow } },
    Run { text: "Rain " },
    Run { text: "{gauge} {world.rain.name.pad_end(9)}", style: Style { color: :cyan } },
  ]

  ui.styled_text(runs, wraps: false)
}

fn key_line(keys: [(Str, Str)]) {
  var runs = List<Run>()
  for (key, action) in keys {
    runs.push(Run { text: " {key} ", style: strong })
    runs.push(Run { text: "{action} ", style: Style { dim: true } })
  }

  ui.styled_text(runs)
}
