// What the screen shows, and what each key does.
import colors { ColorSupport }
import extra/term_ui as ui
import extra/tui { Run, Style }
import ./advice
import ./app { App }
import ./cave
import ./commission_text
import ./hall
import ./marks { Marks }
import ./measures
import ./picture
import ./survey { Survey }
import ./wording { Length }

pub const tick = 100ms

const game_keys = [
  ("1-3 ←→", "steer"),
  ("↑↓", "rain"),
  ("v", "valley"),
  ("u", "undo"),
  ("space", "pause"),
  ("f", "fast"),
  ("enter", "survey"),
  ("q", "quit"),
]

const survey_keys = [
  ("enter", "keep growing"),
  ("n", "new hill"),
  ("tab", "mark"),
  ("c", "commission"),
  ("q", "quit"),
]

// The keys get as many rows as this text takes. That decides the size of a new hill, so rewording
// it would change which hill a seed gives.
const room_for_keys =
  " 1-3 ←→ stream  ↑↓ rain  v valley  space pause  f fast  enter survey  q quit "

const strong = Style { bold: true }
const lit = Style { color: :yellow, bold: true }

// Starts a game whose hill fills a screen of this many columns and rows.
pub fn new_app(seed: u32, screen: (Int, Int)) -> App {
  App.new(seed, screen.0, picture_rows(screen))
}

// The picture has all but a row of text above it, one below it and the keys. It keeps that size in
// the survey, which has fewer keys.
pub fn picture_rows(screen: (Int, Int)) -> Size {
  max(screen.1 - 2 - tui.wrap([Run { text: room_for_keys }], screen.0).size, 0)
}

// This runs again after every key or timer, so change the state only inside a handler, such as
// `if ui.is_pressed(…)` or `if ui.every(…)`.
pub fn show(edit game: App, palette: ColorSupport) {
  ui.with_size((columns, rows) => show_on(edit game, (columns, rows), palette))
}

fn show_on(edit game: App, screen: (Int, Int), palette: ColorSupport) {
  if game.is_briefing { end_briefing_at_a_key(edit game) }
  match game.mode {
    :growing => handle_game_keys(edit game)
    :surveying(_) => handle_survey_keys(edit game, screen)
  }

  if ui.is_pressed(:char('q')) { ui.quit() }
  if ui.every("tick", tick) { game.tick() }

  (columns, rows) = screen
  top_line(game, columns)

  // A row that didn't fit would put a … over the end of the last one, which may be a figure.
  if rows < 2 { return }

  is_growing = game.mode is :growing
  ui.canvas(height: :fixed(picture_rows(screen)), (edit frame) => {
    picture.draw(edit frame, game, palette)
    if not is_growing { draw_banner(edit frame, game) }
  })

  line_under_picture(game, columns)
  if rows < 3 { return }

  (keys, gap) = if is_growing { (game_keys[..], "") } else { (survey_keys[..], " ") }
  for runs in key_lines(keys, gap, columns) { ui.styled_text(runs, wraps: false) }
  if game.is_briefing { show_briefing(screen) }
}

fn top_line(game: App, columns: Int) {
  if game.mode is :growing {
    ui.styled_text(wording.fit_line(columns, length => status(game, length)), wraps: false)
  } else {
    ui.label(with_margin(columns, length => headline(game, length)), style: lit)
  }
}

fn line_under_picture(game: App, columns: Int) {
  if game.mode is :surveying(_) {
    ui.label(with_margin(columns, _ => caption(game)))
  } else if game.is_being_judged() {
    now = game.standing()
    ui.label(with_margin(columns, length => commission_text.progress(now, length)), style: strong)
  } else {
    words = advice.for_cave(game.world, game.findings).words
    ui.label(with_margin(columns, _ => words), style: Style { italic: true })
  }
}

// Fits a line to the window, after a space.
fn with_margin(columns: Int, worded: fn(Length) -> Text) -> Text {
  wording.fit_text(columns, length => " {worded(length)}")
}

// The key isn't taken, so it goes on to act as usual.
fn end_briefing_at_a_key(edit game: App) {
  ui.intercept_keys(event => {
    if event is :key(_, _) { game.is_briefing = false }
    false
  })
}

fn show_briefing(screen: (Int, Int)) {
  // The border takes two rows, and four columns with its padding.
  (columns, rows) = (max(screen.0 - 4, 0), max(screen.1 - 2, 0))
  text = wording.fit_paragraphs(commission_text.briefing(), columns, rows)

  // If it may reach a line of words, it covers all of it, or it could hide half of a figure.
  rows_below = screen.1 - 1 - picture_rows(screen)
  is_clear = wording.wrapped(text, columns).size + 2 * rows_below <= rows
  ui.overlay(:center, width: if is_clear { :fit } else { :fill }, () => {
    ui.panel("Commission", padding: (1, 0), () => ui.text(text))
  })
}

// The top row of the picture is all sky, so the hill keeps its size and none of it is hidden.
fn draw_banner(edit frame: tui.Frame, game: App) {
  commission = game.commission else return
  now = game.standing()
  line = with_margin(frame.columns, length => commission_text.banner(commission, now, length))
  frame.put(0, 0, line.pad_end(frame.columns), strong)
}

fn handle_game_keys(edit game: App) {
  for stream in 0..cave.stream_count {
    if ui.is_pressed(:char(Char(u8('1' + stream)))) { game.selected = stream }
  }

  if ui.is_pressed(:tab) { game.select_next() }
  stream = game.selected
  if ui.is_pressed(:left) {
    game.change_world((edit world) => world.move_stream(stream, -1))
  }

  if ui.is_pressed(:right) {
    game.change_world((edit world) => world.move_stream(stream, 1))
  }

  if ui.is_pressed(:up) { game.change_world((edit world) => world.change_rain(1)) }
  if ui.is_pressed(:down) { game.change_world((edit world) => world.change_rain(-1)) }
  if ui.is_pressed(:char('v')) { game.lower_valley() }
  if ui.is_pressed(:char('u')) { game.undo_lowering() }
  if ui.is_pressed(:char(' ')) { game.toggle_pause() }
  if ui.is_pressed(:char('f')) { game.toggle_speed() }
  if ui.is_pressed(:enter) { game.start_survey() }
}

fn handle_survey_keys(edit game: App, screen: (Int, Int)) {
  if ui.is_pressed(:enter) or ui.is_pressed(:escape) { game.resume() }
  if ui.is_pressed(:tab) { game.mark_next() }
  if ui.is_pressed(:char('c')) { game = App.new_commission(game.seed) }
  if ui.is_pressed(:char('n')) {
    next = game.seed +% 1
    game = if game.commission is none { new_app(next, screen) } else { App.new_commission(next) }
  }
}

// The survey, as text to leave in the terminal.
pub fn report(game: App) -> Text {
  lines = "{headline(game, :usual)}\n{details(game.findings)}"
  commission = game.commission else return lines
  "{lines}\n{commission_text.summary(commission, game.standing())}"
}

fn headline(game: App, length: Length) -> Text {
  (found, years) = (game.findings, game.world.years.with_commas())
  opening = "{found.verdict(game.world.land)}: {found.walkable.size.with_commas()} m²"
  match length {
    :usual => "{opening} to walk, in hill {game.seed} after {years} years"
    :short => "{opening} to walk, year {years}, hill {game.seed}"
    :shortest => "{opening}, year {years}, hill {game.seed}"
  }
}

pub fn details(found: Survey) -> Text {
  dripstones = found.dripstones.with_noun("dripstone", "dripstones")
  missed = "{found.wet} m² wet, {found.cut_off} m² cut off"
  "{found.depth} m deep, {found.tallest} m tall, {dripstones}. Left out: {missed}"
}

// The line under a survey's picture.
fn caption(game: App) -> Text {
  if game.marked is some(shown) { "Marked: {legend(shown)}" } else { details(game.findings) }
}

fn legend(shown: Marks) -> Text {
  figure = shown.figure.with_commas()
  match shown.subject {
    :hall => "hall {figure} m², the largest room at least {hall.min_width} m wide and {hall.min_height} m tall"
    :grotto =>
      "grotto {figure}, the dripstones that are {measures.grotto_distance} m or more from outside"
    :trek => "trek {figure} m, a shortest route from outside to the farthest cell"
    :cut_off => "cut off {figure} m², the dry cells that nobody can walk to"
  }
}

// The size of the cave is the first thing to go, and then the rain's gauge.
fn status(game: App, length: Length) -> List<Run> {
  world = game.world
  pace = if game.is_paused { "paused" } else if game.speed is :fast { "fast" } else { "" }
  grade = Int(world.rain)
  gauge = "●".repeat(grade) + "○".repeat(cave.Rain.all.size - 1 - grade) + " "
  size = "Cave {game.findings.open_cells().with_commas()} m²   "
  [
    Run { text: " Year {world.years.with_commas().pad_end(7)} ", style: strong },
    Run { text: pace.pad_end(8), style: Style { color: :yellow } },
    Run { text: "Rain " },
    Run { text: if length is :shortest { "" } else { gauge }, style: Style { color: :cyan } },
    Run { text: world.rain.name.pad_end(9), style: Style { color: :cyan } },
    Run { text: if length is :usual { size } else { "" } },
    Run { text: "Walkable {game.findings.walkable.size.with_commas()} m²", style: lit },
  ]
}

// Lists the keys in as many rows as it takes. Each has a space before it, and the gap after it.
fn key_lines(keys: [(Str, Str)], gap: Str, columns: Int) -> List<List<Run>> {
  var runs = List<Run>()
  for (key, action) in keys {
    runs.push(Run { text: " {key} ", style: strong })
    runs.push(Run { text: "{action}{gap}", style: Style { dim: true } })
  }

  tui.wrap(runs, columns)
}
