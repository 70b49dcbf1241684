// Lays out the screen: the top line, the picture, the line under it, and the keys.
import colors { ColorSupport }
import extra/term_ui as ui
import extra/tui { Style }
import ./advice
import ./app { App }
import ./commission_text
import ./controls
import ./picture
import ./status
import ./survey_text
import ./wording { Length }

pub const tick = 100ms

const strong = Style { bold: true }

// Starts a game whose hill fills a screen of this many columns and rows.
pub fn new_app(seed: u32, screen: (Int, Int)) -> App {
  App.new(seed, screen.0, picture_rows(screen))
}

// The picture has all but a row of text above it, one below it and the rows for the keys.
pub fn picture_rows(screen: (Int, Int)) -> Size { max(screen.1 - 2 - rows_for_keys(screen.0), 0) }

// These rows are set aside whichever keys are listed. They decide how tall a new hill is, so a
// change here would change which hill a seed gives.
table rows_for_keys(columns: Size) -> Size {
  0..=1   => 56
  2       => 31
  3       => 23
  4       => 18
  5       => 15
  6       => 13
  7       => 11
  8..=10  => 10
  11      => 9
  12      => 8
  13      => 7
  14..=16 => 6
  17..=19 => 5
  20..=25 => 4
  26..=39 => 3
  40..=75 => 2
  else    => 1
}

// This runs again after every key or timer, so change the state only inside a handler, such as
// `if ui.is_pressed(…)` or `if ui.every(…)`.
pub fn show(edit game: App, palette: ColorSupport) {
  ui.with_size((columns, rows) => show_on(edit game, (columns, rows), palette))
}

fn show_on(edit game: App, screen: (Int, Int), palette: ColorSupport) {
  (columns, rows) = screen
  controls.handle_keys(edit game, (columns, picture_rows(screen)))
  if ui.every("tick", tick) { game.tick() }

  top_line(game, columns)

  // A row that didn't fit would put a … over the end of the last one, which may be a figure.
  if rows < 2 { return }

  ui.canvas(height: :fixed(picture_rows(screen)), (edit frame) => {
    picture.draw(edit frame, game, palette)
    if game.mode is :surveying(_) { draw_banner(edit frame, game) }
  })

  line_under_picture(game, columns)
  if rows < 3 { return }

  for runs in controls.key_lines(game.mode, columns) { ui.styled_text(runs, wraps: false) }
  if game.is_briefing { show_briefing(screen) }
}

fn top_line(game: App, columns: Int) {
  if game.mode is :growing {
    ui.styled_text(wording.fit_line(columns, length => status.line(game, length)), wraps: false)
  } else {
    ui.label(with_margin(columns, length => survey_text.headline(game, length)), style: status.lit)
  }
}

fn line_under_picture(game: App, columns: Int) {
  if game.mode is :surveying(_) {
    ui.label(with_margin(columns, _ => survey_text.caption(game)))
  } else if game.is_being_judged() {
    now = game.standing()
    ui.label(with_margin(columns, length => commission_text.progress(now, length)), style: strong)
  } else {
    words = advice.for_cave(game.world, game.findings).words
    ui.label(with_margin(columns, _ => words), style: Style { italic: true })
  }
}

// Fits a line to the window, after a space.
fn with_margin(columns: Int, worded: fn(Length) -> Text) -> Text {
  wording.fit_text(columns, length => " {worded(length)}")
}

fn show_briefing(screen: (Int, Int)) {
  // The border takes two rows, and four columns with its padding.
  (columns, rows) = (max(screen.0 - 4, 0), max(screen.1 - 2, 0))
  text = wording.fit_paragraphs(commission_text.briefing(), columns, rows)

  // If it may reach a line of words, it covers all of it, or it could hide half of a figure.
  rows_below = screen.1 - 1 - picture_rows(screen)
  is_clear = wording.wrapped(text, columns).size + 2 * rows_below <= rows
  ui.overlay(:center, width: if is_clear { :fit } else { :fill }, () => {
    ui.panel("Commission", padding: (1, 0), () => ui.text(text))
  })
}

// The top row of the picture is all sky, so the hill keeps its size and none of it is hidden.
fn draw_banner(edit frame: tui.Frame, game: App) {
  commission = game.commission else return
  now = game.standing()
  line = with_margin(frame.columns, length => commission_text.banner(commission, now, length))
  frame.put(0, 0, line.pad_end(frame.columns), strong)
}
