// A Session runs the view with no terminal.

const up = "\x1b[A"
const down = "\x1b[B"
const right = "\x1b[C"
const left = "\x1b[D"

fn screen(edit session: ui.Session, edit game: App) -> Text {
  session.render((edit provider) => with ui.View = edit provider { show(edit game) }).text()
}

test "the hill fills the screen, even after the window changes" {
  var game = new_app(1, (80, 24)), session = ui.Session.new((80, 24))
  (columns, rows) = each((80, 24), (50, 16), (131, 41))
  session.resize((columns, rows))
  shown = screen(edit session, edit game)
  lines = shown.lines()
  bottom = lines[(lines.find_where(line => line.contains("1-3")) else panic("no keys")) - 1]
  expect bottom.char_count() == columns and not bottom.contains(" ")
  expect shown.contains("─") and shown.contains("│") and shown.contains("quit")
}

// A game on a screen of 80 by 24.
type Player { game: App, session: ui.Session }

fn Player.new() -> Player {
  var player = Player { game: new_app(1, (80, 24)), session: ui.Session.new((80, 24)) }
  _ = player.press("")
  player
}

// Returns the screen after these keys.
fn Player.press(edit self, keys: Str) -> Text {
  @session.send_keys(keys)
  screen(edit @session, edit @game)
}

// Returns the screen after this many ticks.
fn Player.wait(edit self, ticks: Int) -> Text {
  for _ in 0..ticks {
    @session.advance(tick)
    _ = @press("")
  }

  @press("")
}

test "time passes, goes faster after f, and stops after space" {
  var player = Player.new()
  expect player.wait(3).contains("Year 30 ")
  expect player.press("f").contains("fast    Rain") and player.wait(2).contains("Year 130 ")
  expect player.press(" ").contains("paused") and player.wait(2).contains("Year 130 ")
}

test "up and down change the rain, as far as it goes" {
  var player = Player.new()
  expect player.press(up).contains("●●●○ heavy")
  expect player.press(up.repeat(5)).contains("●●●● monsoon")
  expect player.press(down.repeat(9)).contains("○○○○ drought")
}

test "the arrows move just the selected stream" {
  var player = Player.new()
  [first, second, third] = player.game.world.streams
  expect player.press("2" + right + "\t" + left + left + right).contains("3▸")
  expect player.game.world.streams == [first, second + 1, third - 1]
  expect player.press(left.repeat(20) + "1" + left.repeat(20)).contains("◂13▸")
}

test "v lowers the valley, even while time stands still" {
  var player = Player.new()
  before = player.game.world.land.river_row
  expect player.press(" ") != player.press("v")
  expect player.game.world.land.river_row == before + 2
}
