// Plays the game by its keys with no terminal, and reads the screen back.
import colors { ColorSupport }
import extra/term_ui as ui
import extra/tui
import ../app { App }
import ../cave
import ../cell { Cell }
import ../grid { Grid }
import ../paint { Paint }
import ../reading
import ../view

pub const up = "\x1b[A"
pub const down = "\x1b[B"
pub const right = "\x1b[C"
pub const left = "\x1b[D"

// Moves all three streams to the leftmost crack.
pub const all_left: Text = ["1", "2", "3"].map(stream => stream + left.repeat(20)).join("")

// Its columns and rows.
pub type Window = (Int, Int)

const usual_window: Window = (80, 24)

pub type Player { pub game: App, pub session: ui.Session }

// Starts free play.
pub fn Player.new(seed: u32 = 1, window: Window = usual_window) -> Player {
  seated_at(view.new_app(seed, window), window)
}

pub fn Player.on_commission(seed: u32, window: Window = usual_window) -> Player {
  seated_at(App.new_commission(seed), window)
}

fn seated_at(take game: App, window: Window) -> Player {
  var player = Player { game, session: ui.Session.new(window) }
  _ = player.screen()
  player
}

// Playing. Each of these returns the screen that it leaves.

pub fn Player.press(edit self, keys: Str) -> Text {
  @session.send_keys(keys)
  @screen()
}

pub fn Player.resize(edit self, window: Window) -> Text {
  @session.resize(window)
  @screen()
}

pub fn Player.wait(edit self, ticks: Int) -> Text {
  for _ in 0..ticks {
    @session.advance(view.tick)
    _ = @screen()
  }

  @screen()
}

// Lets time run to this year, or until a survey opens.
pub fn Player.run_to(edit self, year: Int) -> Text {
  app.run_to(edit @game, year)
  @screen()
}

// Looking.

// What the player has made and chosen.
pub fn Player.cave(self) -> (Grid<Cell>, [Size; 3], cave.Rain, Int) {
  (@game.world.land.cells, @game.world.streams, @game.world.rain, @game.world.years)
}

pub fn Player.frame(edit self, palette: ColorSupport = :true_color) -> tui.Frame {
  @session.render((edit provider) => with ui.View = edit provider {
    view.show(edit @game, palette)
  })
}

pub fn Player.screen(edit self) -> Text { @frame().text() }

// Each character of the screen, so that row 1 and column 1 are at(0, 0).
pub fn Player.glyphs(edit self, palette: ColorSupport) -> Grid<Char> {
  frame = @frame(palette)
  reading.glyphs(frame, 0, frame.rows)
}

// The color of each half character of the picture.
pub fn Player.colors(edit self) -> Grid<tui.Color> {
  frame = @frame()
  reading.colors(frame, 1, view.picture_rows((frame.columns, frame.rows)))
}

pub fn Player.cells_painted(edit self, wanted: Paint) -> Int {
  halves = @colors()
  halves.spots().filter(spot => halves.at(spot) == wanted.color(:true_color)).size
}

// README.md's winning game, as far as the pause in year 5,000.
pub fn halfway(window: Window = usual_window, is_fast: Bool = false) -> Player {
  var player = Player.on_commission(11, window)
  _ = player.press(all_left + up + up + "vv" + if is_fast { "f" } else { "" })
  _ = player.run_to(5000)
  _ = player.press(" ")
  player
}

// The same game after its last v, when it only needs time.
pub fn sure_to_win(window: Window = usual_window, is_fast: Bool = false) -> Player {
  var player = halfway(window, is_fast)
  _ = player.press("vvvv")
  player
}

// The same game in its survey, once the light has finished spreading.
pub fn winner(window: Window = usual_window) -> Player {
  var player = sure_to_win(window)
  _ = player.run_to(20_000)
  _ = player.wait(15)
  player
}

pub const winning_headline = "A fine cave: 583 m² to walk, in hill 11 after 7,530 years"
pub const winning_result = "Commission won, gold, in year 7,530: hall 200 m², grotto 39, trek 56 m"
