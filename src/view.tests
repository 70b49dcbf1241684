import ./playing/player { Player }

test "the hill fills the screen, even after the window changes" {
  var player = Player.new()
  (columns, rows) = each((80, 24), (50, 16), (131, 41))
  shown = player.resize((columns, rows))
  lines = shown.lines()
  bottom = lines[(lines.find_where(line => line.contains("1-3")) else panic("no keys")) - 2]
  expect bottom.char_count() == columns and not bottom.contains(" ")
  expect shown.contains("─") and shown.contains("│") and shown.contains("quit")
}

test "the bottom of the hill is still shown when the keys take two rows" {
  var player = Player.new(1, (60, 24))
  lines = player.screen().lines()
  advice_row = lines.find_where(line => line.contains("Steer")) else panic("no advice")
  expect advice_row == 21 and 2 * (advice_row - 1) == player.game.world.land.cells.rows
}

test "a hill is shown cell for cell in the window that it was made for, over all of its keys" {
  var player = Player.new(1, (each(40..=82), each(18, 25)))
  for keys in [controls.game_keys[..], controls.survey_keys[..]] {
    cells = player.game.world.land.cells
    var whole = tui.Frame.new((cells.columns, cells.rows / 2))
    shown = player.screen()
    picture.draw(edit whole, player.game, :true_color)
    expect shown.lines()[1..=whole.rows].join("\n") == whole.text()
    for (key, action) in keys { expect shown.contains(key) and shown.contains(action) }
    _ = player.press("\r")
  }
}

test "the keys are one row at 80 columns" {
  var player = Player.new()
  expect player.screen().lines()[23..]
    == [" 1-3 ←→ steer ↑↓ rain v valley u undo space pause f fast enter survey q quit"]
  expect player.press("\r").lines()[23..]
    == [" enter keep growing  n new hill  tab mark  c commission  q quit"]
}

test "the keys fit under the picture in a window of 10 columns or more" {
  var player = Player.new()
  expect player.resize((each(10..=82), 24)).trim_end().ends_with("quit")
}

test "a hill is made to fit the window, within its limits" {
  (window, size) = each(((0, 0), (40, 28)), ((81, 25), (81, 44)), ((1000, 300), (400, 200)))
  cells = new_app(1, window).world.land.cells
  expect (cells.columns, cells.rows) == size
}

// The rows that a hill leaves for the keys, in windows of 0 to 19 columns.
const narrow_key_rows = [56, 56, 31, 23, 18, 15, 13, 11, 10, 10, 10, 9, 8, 7, 6, 6, 6, 5, 5, 5]

test "a window of any width gives the size of hill that it always has" {
  columns = each(0..=82)
  key_rows = match columns {
    0..=19 => narrow_key_rows[columns]
    20..=25 => 4
    26..=39 => 3
    40..=75 => 2
    else => 1
  }

  cells = new_app(1, (columns, 22 + key_rows)).world.land.cells
  expect (cells.columns, cells.rows) == (max(columns, 40), 40)
}

test "free play at 80 by 24 has the same hill as a commission" {
  expect new_app(11, (80, 24)).world.land == App.new_commission(11).world.land
}
