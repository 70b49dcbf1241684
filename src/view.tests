import ./cell { Cell }
import ./grid { Grid, Spot }
import ./playing/player {
  Player, all_left, down, halfway, left, right, sure_to_win, up, winner, winning_headline,
  winning_result,
}
import ./reading
import ./sketch { at }

test "the hill fills the screen, even after the window changes" {
  var player = Player.new()
  (columns, rows) = each((80, 24), (50, 16), (131, 41))
  shown = player.resize((columns, rows))
  lines = shown.lines()
  bottom = lines[(lines.find_where(line => line.contains("1-3")) else panic("no keys")) - 2]
  expect bottom.char_count() == columns and not bottom.contains(" ")
  expect shown.contains("─") and shown.contains("│") and shown.contains("quit")
}

test "the bottom of the hill is still shown when the keys take two rows" {
  var player = Player.new(1, (60, 24))
  lines = player.screen().lines()
  advice_row = lines.find_where(line => line.contains("Steer")) else panic("no advice")
  expect advice_row == 21 and 2 * (advice_row - 1) == player.game.world.land.cells.rows
}

test "a hill is shown cell for cell in the window that it was made for, over all of its keys" {
  var player = Player.new(1, (each(40..=82), each(18, 25)))
  for keys in [game_keys[..], survey_keys[..]] {
    cells = player.game.world.land.cells
    var whole = tui.Frame.new((cells.columns, cells.rows / 2))
    shown = player.screen()
    picture.draw(edit whole, player.game, :true_color)
    expect shown.lines()[1..=whole.rows].join("\n") == whole.text()
    for (key, action) in keys { expect shown.contains(key) and shown.contains(action) }
    _ = player.press("\r")
  }
}

test "the keys are one row at 80 columns" {
  var player = Player.new()
  expect player.screen().lines()[23..]
    == [" 1-3 ←→ steer ↑↓ rain v valley u undo space pause f fast enter survey q quit"]
  expect player.press("\r").lines()[23..]
    == [" enter keep growing  n new hill  tab mark  c commission  q quit"]
}

test "the keys fit under the picture in a window of 10 columns or more" {
  var player = Player.new()
  expect player.resize((each(10..=82), 24)).trim_end().ends_with("quit")
}

test "each figure of the survey is given under its own name" {
  found = Survey {
    walkable: Map(),
    wet: 5,
    out_of_reach: 7,
    depth: 12,
    tallest: 3,
    dripstones: 1,
    gorge: Set(),
  }

  expect details(found) == "12 m deep, 3 m tall, 1 dripstone. Left out: 5 m² wet, 7 m² cut off"
}

type Input = key(u8) | resize(u8, u8) | wait

const every_key = [
  "1",
  "2",
  "3",
  "\t",
  left,
  right,
  up,
  down,
  "v",
  "u",
  " ",
  "f",
  "\r",
  "n",
  "c",
  "x",
  "é",
]

test "no key or window breaks the game, and no window changes the cave" (
  size: (u8, u8),
  inputs: [Input; 16],
) {
  start = (Int(size.0) / 4, Int(size.1) / 12)
  var player = Player.new(1, start)
  for input in inputs {
    match input {
      :key(choice) => _ = player.press(every_key[choice % every_key.size])
      :wait => _ = player.wait(1)
      :resize(columns, rows) => {
        before = player.cave()
        _ = player.resize((Int(columns) / 4, Int(rows) / 12))
        expect player.cave() == before
      }
    }

    // What's shown is never out of date.
    expect player.game.findings == survey.of(player.game.world.land, player.game.world.current)
  }
}

test "an old cave, with rubble and pillars, can be shown and surveyed in any window" {
  set_time_limit(120s)
  var player = Player.new(2, (40, 17))
  player.game.change_world((edit world) => {
    for step in 1..=1600 {
      world.step()
      if step % 400 == 0 { world.lower_valley() }
    }
  })

  expect player.game.world.roof_falls > 0 and player.screen().contains("┃")
  before = player.cave()
  for keys in ["", "\r"] {
    _ = player.press(keys)
    for size in [(0, 0), (1, 1), (1, 300), (1000, 1), (2, 4), (39, 16), (41, 18), (500, 130)] {
      _ = player.resize(size)
      if not keys.is_empty() { _ = player.wait(5) }
      expect player.cave() == before
    }
  }
}

test "a hill is made to fit the window, within its limits" {
  (window, size) = each(((0, 0), (40, 28)), ((81, 25), (81, 44)), ((1000, 300), (400, 200)))
  cells = new_app(1, window).world.land.cells
  expect (cells.columns, cells.rows) == size
}

// The rows that a hill leaves for the keys, in windows of 0 to 19 columns.
const narrow_key_rows = [56, 56, 31, 23, 18, 15, 13, 11, 10, 10, 10, 9, 8, 7, 6, 6, 6, 5, 5, 5]

test "a window of any width gives the size of hill that it always has" {
  columns = each(0..=82)
  key_rows = match columns {
    0..=19 => narrow_key_rows[columns]
    20..=25 => 4
    26..=39 => 3
    40..=75 => 2
    else => 1
  }

  cells = new_app(1, (columns, 22 + key_rows)).world.land.cells
  expect (cells.columns, cells.rows) == (max(columns, 40), 40)
}

test "free play at 80 by 24 has the same hill as a commission" {
  expect new_app(11, (80, 24)).world.land == App.new_commission(11).world.land
}

test "a commission's explanation, goals and survey can be shown in any window" {
  var player = Player.on_commission(1)
  before = player.cave()
  for keys in ["", "x", "\r", "\t"] {
    _ = player.press(keys)
    for size in [(0, 0), (1, 1), (1, 300), (1000, 1), (2, 4), (39, 16), (500, 130)] {
      _ = player.resize(size)
      _ = player.wait(1)
      expect player.cave() == before and player.game.is_briefing == keys.is_empty()
    }
  }
}

// Whether the character in this column and row, counting from 1, is one of dripstone's.
fn shows_dripstone(shown: Grid<Char>, column: Int, row: Int) -> Bool {
  shown.at(at(column - 1, row - 1)) is '▼' | '▲' | '╥' | '╨' | '║'
}

test "without color, pillars that block a passage can be seen" {
  set_time_limit(120s)
  var player = Player.on_commission(4)
  _ = player.run_to(5000)
  _ = player.press("vvvv")
  lost = player.run_to(20_000)
  expect lost.contains("478 m² to walk") and lost.contains("17 m² cut off")
  for keys in ["", "\r"] {
    _ = player.wait(15)
    _ = player.press(keys)
    _ = player.resize((80, 24))
    shown = player.glyphs(:no_color)
    expect [20, 21, 22, 25, 26, 31, 64].all(column => shows_dripstone(shown, column, 12))
    expect [20, 22, 26, 31].all(column => shows_dripstone(shown, column, 13))

    _ = player.resize((160, 45))
    large = player.glyphs(:no_color)
    for column in [20, 22, 26, 31] {
      expect shows_dripstone(large, 2 * column, 23) and shows_dripstone(large, 2 * column, 24)
    }
  }
}

test "the top line has room at 60 columns for the largest cave, after a hundred million years" {
  line = status(App.new_commission(1), :shortest).map(run => run.text).join("")
  expect line == " Year 0       paused  Rain steady   Walkable 0 m²"
  expect line.replace("0      ", "100,000,000").replace("0 m²", "80,000 m²").char_count() <= 60
}

fn Player.on_terminal(edit self, palette: ColorSupport) -> tui.Frame {
  reading.on_terminal(@frame(palette), palette)
}

// The colors that a terminal of 80 by 24 gives these cells.
fn Player.colors_of(edit self, palette: ColorSupport, cells: [Spot]) -> List<tui.Color> {
  halves = reading.colors(@on_terminal(palette), 1, 21)
  var found = List<tui.Color>()
  for spot in cells { found.push_unique(halves.at(spot)) }
  found
}

fn Player.cells_where(self, is_wanted: fn(Cell, Cell) -> Bool) -> List<Spot> {
  land = @game.world.land
  land.cells.spots().filter(spot => is_wanted(land.cell(spot), land.cell(spot.above())))
}

fn Player.bedrock_under_grass(self) -> List<Spot> {
  @cells_where((here, above) => here.kind is :rock and above.kind is not :outdoors)
}

fn Player.dry_sky(self) -> List<Spot> {
  world = @game.world
  @cells_where((here, _) => here.kind is :outdoors)
    .filter(spot => not world.land.is_river(spot) and not world.current.is_wet(spot))
}

test "with 16 colors, the arrows and the river can be seen in every rain" {
  var player = Player.new(11)
  _ = player.press(" " + down + down + up.repeat(each(0..5)))
  arrows = reading.styles_of(player.on_terminal(:ansi16), "▼")
  expect arrows.size == 3 and arrows.all(style => style.color != style.background)

  _ = player.press(each("", "\r"))
  river = player.colors_of(:ansi16, player.game.world.land.river())
  sky = player.colors_of(:ansi16, player.dry_sky().filter(spot => spot.x >= 66))
  rock = player.colors_of(:ansi16, player.cells_where((here, _) => here.kind is :rock))
  expect river.all(color => not sky.has(color) and not rock.has(color))
}

test "with 16 colors, bedrock isn't the color of rubble or of full dripstone" {
  set_time_limit(120s)
  var player = winner()
  _ = player.press("\r")
  rock = player.colors_of(:ansi16, player.cells_where((here, _) => here.kind is :rock))
  rubble = player.colors_of(:ansi16, player.cells_where((here, _) => here.kind is :rubble))
  full = player.colors_of(:ansi16, player.cells_where((here, _) => here.is_filled()))
  expect not rubble.is_empty() and not full.is_empty()
  expect (rubble + full).all(color => not rock.has(color))
}

test "with 256 colors, bedrock is gray, and a monsoon's survey has a blue sky" {
  var player = Player.new(11)
  _ = player.press(" " + up + up)
  expect player.colors_of(:ansi256, player.bedrock_under_grass()).all(reading.is_gray)
  _ = player.press("\r")
  rock = player.colors_of(:ansi256, player.cells_where((here, _) => here.kind is :rock))
  river = player.colors_of(:ansi256, player.game.world.land.river())
  for color in player.colors_of(:ansi256, player.dry_sky()) {
    expect reading.is_blue(color) and not rock.has(color) and not river.has(color)
  }
}

test "with 16 or 256 colors, just the counted cells are lit, and just the hall is marked" {
  set_time_limit(120s)
  var player = winner()
  for palette in [ColorSupport.ansi16, :ansi256] {
    found = copy player.game.findings
    for (keys, cells, count) in [
      ("", found.walkable.keys(), 583),
      ("\t", (hall.largest(found.walkable) else panic("it's a win")).cells().keys(), 200),
    ] {
      _ = player.press(keys)
      [color] = player.colors_of(palette, cells) else panic("they should have one color")
      halves = reading.colors(player.on_terminal(palette), 1, 21)
      expect halves.spots().filter(spot => halves.at(spot) == color).size == count
    }

    _ = player.press("\t".repeat(4))
  }
}
