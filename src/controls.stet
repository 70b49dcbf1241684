// What each key does, and the list of keys at the foot of the screen.
import extra/term_ui as ui
import extra/tui { Run, Style }
import ./app { App, Mode }
import ./cave

pub const game_keys = [
  ("1-3 ←→", "steer"),
  ("↑↓", "rain"),
  ("v", "valley"),
  ("u", "undo"),
  ("space", "pause"),
  ("f", "fast"),
  ("enter", "survey"),
  ("q", "quit"),
]

pub const survey_keys = [
  ("enter", "keep growing"),
  ("n", "new hill"),
  ("tab", "mark"),
  ("c", "commission"),
  ("q", "quit"),
]

// Lists the keys in as many rows as it takes. A survey has fewer, so they're further apart.
pub fn key_lines(mode: Mode, columns: Int) -> List<List<Run>> {
  (keys, gap) = if mode is :growing { (game_keys[..], "") } else { (survey_keys[..], " ") }
  var runs = List<Run>()
  for (key, action) in keys {
    runs.push(Run { text: " {key} ", style: Style { bold: true } })
    runs.push(Run { text: "{action}{gap}", style: Style { dim: true } })
  }

  tui.wrap(runs, columns)
}

// A new hill is made to fill a picture of `picture_size`, in columns and rows.
pub fn handle_keys(edit game: App, picture_size: (Int, Int)) {
  if game.is_briefing { end_briefing_at_a_key(edit game) }
  match game.mode {
    :growing => handle_game_keys(edit game)
    :surveying(_) => handle_survey_keys(edit game, picture_size)
  }

  if ui.is_pressed(:char('q')) { ui.quit() }
}

// The key isn't taken, so it goes on to act as usual.
fn end_briefing_at_a_key(edit game: App) {
  ui.intercept_keys(event => {
    if event is :key(_, _) { game.end_briefing() }
    false
  })
}

fn handle_game_keys(edit game: App) {
  for stream in 0..cave.stream_count {
    if ui.is_pressed(:char(Char(u8('1' + stream)))) { game.select(stream) }
  }

  if ui.is_pressed(:tab) { game.select_next() }
  if ui.is_pressed(:left) { game.move_selected(-1) }
  if ui.is_pressed(:right) { game.move_selected(1) }
  if ui.is_pressed(:up) { game.change_rain(1) }
  if ui.is_pressed(:down) { game.change_rain(-1) }
  if ui.is_pressed(:char('v')) { game.lower_valley() }
  if ui.is_pressed(:char('u')) { game.undo_lowering() }
  if ui.is_pressed(:char(' ')) { game.toggle_pause() }
  if ui.is_pressed(:char('f')) { game.toggle_speed() }
  if ui.is_pressed(:enter) { game.start_survey() }
}

fn handle_survey_keys(edit game: App, picture_size: (Int, Int)) {
  if ui.is_pressed(:enter) or ui.is_pressed(:escape) { game.resume() }
  if ui.is_pressed(:tab) { game.mark_next() }
  if ui.is_pressed(:char('c')) { game = App.new_commission(game.seed) }
  if ui.is_pressed(:char('n')) { game = game.in_next_hill(picture_size.0, picture_size.1) }
}
