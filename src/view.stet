// What the screen shows, and what each key does.
import colors { ColorSupport }
import extra/term_ui as ui
import extra/tui { Run, Style }
import ./advice
import ./app { App }
import ./cave
import ./commission_text
import ./picture
import ./status
import ./survey_text
import ./wording { Length }

pub const tick = 100ms

const game_keys = [
  ("1-3 ←→", "steer"),
  ("↑↓", "rain"),
  ("v", "valley"),
  ("u", "undo"),
  ("space", "pause"),
  ("f", "fast"),
  ("enter", "survey"),
  ("q", "quit"),
]

const survey_keys = [
  ("enter", "keep growing"),
  ("n", "new hill"),
  ("tab", "mark"),
  ("c", "commission"),
  ("q", "quit"),
]

// The keys get as many rows as this text takes. That decides the size of a new hill, so rewording
// it would change which hill a seed gives.
const room_for_keys =
  " 1-3 ←→ stream  ↑↓ rain  v valley  space pause  f fast  enter survey  q quit "

const strong = Style { bold: true }

// Starts a game whose hill fills a screen of this many columns and rows.
pub fn new_app(seed: u32, screen: (Int, Int)) -> App {
  App.new(seed, screen.0, picture_rows(screen))
}

// The picture has all but a row of text above it, one below it and the keys. It keeps that size in
// the survey, which has fewer keys.
pub fn picture_rows(screen: (Int, Int)) -> Size {
  max(screen.1 - 2 - tui.wrap([Run { text: room_for_keys }], screen.0).size, 0)
}

// This runs again after every key or timer, so change the state only inside a handler, such as
// `if ui.is_pressed(…)` or `if ui.every(…)`.
pub fn show(edit game: App, palette: ColorSupport) {
  ui.with_size((columns, rows) => show_on(edit game, (columns, rows), palette))
}

fn show_on(edit game: App, screen: (Int, Int), palette: ColorSupport) {
  if game.is_briefing { end_briefing_at_a_key(edit game) }
  match game.mode {
    :growing => handle_game_keys(edit game)
    :surveying(_) => handle_survey_keys(edit game, screen)
  }

  if ui.is_pressed(:char('q')) { ui.quit() }
  if ui.every("tick", tick) { game.tick() }

  (columns, rows) = screen
  top_line(game, columns)

  // A row that didn't fit would put a … over the end of the last one, which may be a figure.
  if rows < 2 { return }

  is_growing = game.mode is :growing
  ui.canvas(height: :fixed(picture_rows(screen)), (edit frame) => {
    picture.draw(edit frame, game, palette)
    if not is_growing { draw_banner(edit frame, game) }
  })

  line_under_picture(game, columns)
  if rows < 3 { return }

  (keys, gap) = if is_growing { (game_keys[..], "") } else { (survey_keys[..], " ") }
  for runs in key_lines(keys, gap, columns) { ui.styled_text(runs, wraps: false) }
  if game.is_briefing { show_briefing(screen) }
}

fn top_line(game: App, columns: Int) {
  if game.mode is :growing {
    ui.styled_text(wording.fit_line(columns, length => status.line(game, length)), wraps: false)
  } else {
    ui.label(with_margin(columns, length => survey_text.headline(game, length)), style: status.lit)
  }
}

fn line_under_picture(game: App, columns: Int) {
  if game.mode is :surveying(_) {
    ui.label(with_margin(columns, _ => survey_text.caption(game)))
  } else if game.is_being_judged() {
    now = game.standing()
    ui.label(with_margin(columns, length => commission_text.progress(now, length)), style: strong)
  } else {
    words = advice.for_cave(game.world, game.findings).words
    ui.label(with_margin(columns, _ => words), style: Style { italic: true })
  }
}

// Fits a line to the window, after a space.
fn with_margin(columns: Int, worded: fn(Length) -> Text) -> Text {
  wording.fit_text(columns, length => " {worded(length)}")
}

// The key isn't taken, so it goes on to act as usual.
fn end_briefing_at_a_key(edit game: App) {
  ui.intercept_keys(event => {
    if event is :key(_, _) { game.is_briefing = false }
    false
  })
}

fn show_briefing(screen: (Int, Int)) {
  // The border takes two rows, and four columns with its padding.
  (columns, rows) = (max(screen.0 - 4, 0), max(screen.1 - 2, 0))
  text = wording.fit_paragraphs(commission_text.briefing(), columns, rows)

  // If it may reach a line of words, it covers all of it, or it could hide half of a figure.
  rows_below = screen.1 - 1 - picture_rows(screen)
  is_clear = wording.wrapped(text, columns).size + 2 * rows_below <= rows
  ui.overlay(:center, width: if is_clear { :fit } else { :fill }, () => {
    ui.panel("Commission", padding: (1, 0), () => ui.text(text))
  })
}

// The top row of the picture is all sky, so the hill keeps its size and none of it is hidden.
fn draw_banner(edit frame: tui.Frame, game: App) {
  commission = game.commission else return
  now = game.standing()
  line = with_margin(frame.columns, length => commission_text.banner(commission, now, length))
  frame.put(0, 0, line.pad_end(frame.columns), strong)
}

fn handle_game_keys(edit game: App) {
  for stream in 0..cave.stream_count {
    if ui.is_pressed(:char(Char(u8('1' + stream)))) { game.selected = stream }
  }

  if ui.is_pressed(:tab) { game.select_next() }
  stream = game.selected
  if ui.is_pressed(:left) {
    game.change_world((edit world) => world.move_stream(stream, -1))
  }

  if ui.is_pressed(:right) {
    game.change_world((edit world) => world.move_stream(stream, 1))
  }

  if ui.is_pressed(:up) { game.change_world((edit world) => world.change_rain(1)) }
  if ui.is_pressed(:down) { game.change_world((edit world) => world.change_rain(-1)) }
  if ui.is_pressed(:char('v')) { game.lower_valley() }
  if ui.is_pressed(:char('u')) { game.undo_lowering() }
  if ui.is_pressed(:char(' ')) { game.toggle_pause() }
  if ui.is_pressed(:char('f')) { game.toggle_speed() }
  if ui.is_pressed(:enter) { game.start_survey() }
}

fn handle_survey_keys(edit game: App, screen: (Int, Int)) {
  if ui.is_pressed(:enter) or ui.is_pressed(:escape) { game.resume() }
  if ui.is_pressed(:tab) { game.mark_next() }
  if ui.is_pressed(:char('c')) { game = App.new_commission(game.seed) }
  if ui.is_pressed(:char('n')) {
    next = game.seed +% 1
    game = if game.commission is none { new_app(next, screen) } else { App.new_commission(next) }
  }
}

// Lists the keys in as many rows as it takes. Each has a space before it, and the gap after it.
fn key_lines(keys: [(Str, Str)], gap: Str, columns: Int) -> List<List<Run>> {
  var runs = List<Run>()
  for (key, action) in keys {
    runs.push(Run { text: " {key} ", style: strong })
    runs.push(Run { text: "{action}{gap}", style: Style { dim: true } })
  }

  tui.wrap(runs, columns)
}
