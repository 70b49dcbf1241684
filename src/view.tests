import ./cell { Cell }
import ./grid { Grid, Spot }
import ./paint
import ./playing/player {
  Player, all_left, down, halfway, left, right, sure_to_win, up, winner, winning_headline,
  winning_result,
}
import ./reading
import ./sketch { at }

test "the hill fills the screen, even after the window changes" {
  var player = Player.new()
  (columns, rows) = each((80, 24), (50, 16), (131, 41))
  shown = player.resize((columns, rows))
  lines = shown.lines()
  bottom = lines[(lines.find_where(line => line.contains("1-3")) else panic("no keys")) - 2]
  expect bottom.char_count() == columns and not bottom.contains(" ")
  expect shown.contains("─") and shown.contains("│") and shown.contains("quit")
}

test "the bottom of the hill is still shown when the keys take two rows" {
  var player = Player.new(1, (60, 24))
  lines = player.screen().lines()
  advice_row = lines.find_where(line => line.contains("Steer")) else panic("no advice")
  expect advice_row == 21 and 2 * (advice_row - 1) == player.game.world.land.cells.rows
}

test "a hill is shown cell for cell in the window that it was made for, over all of its keys" {
  var player = Player.new(1, (each(40..=82), each(18, 25)))
  for keys in [game_keys[..], survey_keys[..]] {
    cells = player.game.world.land.cells
    var whole = tui.Frame.new((cells.columns, cells.rows / 2))
    shown = player.screen()
    picture.draw(edit whole, player.game, :true_color)
    expect shown.lines()[1..=whole.rows].join("\n") == whole.text()
    for (key, action) in keys { expect shown.contains(key) and shown.contains(action) }
    _ = player.press("\r")
  }
}

test "the keys are one row at 80 columns" {
  var player = Player.new()
  expect player.screen().lines()[23..]
    == [" 1-3 ←→ steer ↑↓ rain v valley u undo space pause f fast enter survey q quit"]
  expect player.press("\r").lines()[23..]
    == [" enter keep growing  n new hill  tab mark  c commission  q quit"]
}

test "the keys fit under the picture in a window of 10 columns or more" {
  var player = Player.new()
  expect player.resize((each(10..=82), 24)).trim_end().ends_with("quit")
}

test "each figure of the survey is given under its own name" {
  found = Survey {
    walkable: Map(),
    wet: 5,
    out_of_reach: 7,
    depth: 12,
    tallest: 3,
    dripstones: 1,
    gorge: Set(),
  }

  expect details(found) == "12 m deep, 3 m tall, 1 dripstone. Left out: 5 m² wet, 7 m² cut off"
}

type Input = key(u8) | resize(u8, u8) | wait

const every_key = [
  "1",
  "2",
  "3",
  "\t",
  left,
  right,
  up,
  down,
  "v",
  "u",
  " ",
  "f",
  "\r",
  "n",
  "c",
  "x",
  "é",
]

test "no key or window breaks the game, and no window changes the cave" (
  size: (u8, u8),
  inputs: [Input; 16],
) {
  start = (Int(size.0) / 4, Int(size.1) / 12)
  var player = Player.new(1, start)
  for input in inputs {
    match input {
      :key(choice) => _ = player.press(every_key[choice % every_key.size])
      :wait => _ = player.wait(1)
      :resize(columns, rows) => {
        before = player.cave()
        _ = player.resize((Int(columns) / 4, Int(rows) / 12))
        expect player.cave() == before
      }
    }

    // What's shown is never out of date.
    expect player.game.findings == survey.of(player.game.world.land, player.game.world.current)
  }
}

test "an old cave, with rubble and pillars, can be shown and surveyed in any window" {
  set_time_limit(120s)
  var player = Player.new(2, (40, 17))
  player.game.change_world((edit world) => {
    for step in 1..=1600 {
      world.step()
      if step % 400 == 0 { world.lower_valley() }
    }
  })

  expect player.game.world.roof_falls > 0 and player.screen().contains("┃")
  before = player.cave()
  for keys in ["", "\r"] {
    _ = player.press(keys)
    for size in [(0, 0), (1, 1), (1, 300), (1000, 1), (2, 4), (39, 16), (41, 18), (500, 130)] {
      _ = player.resize(size)
      if not keys.is_empty() { _ = player.wait(5) }
      expect player.cave() == before
    }
  }
}

test "a hill is made to fit the window, within its limits" {
  (window, size) = each(((0, 0), (40, 28)), ((81, 25), (81, 44)), ((1000, 300), (400, 200)))
  cells = new_app(1, window).world.land.cells
  expect (cells.columns, cells.rows) == size
}

// The rows that a hill leaves for the keys, in windows of 0 to 19 columns.
const narrow_key_rows = [56, 56, 31, 23, 18, 15, 13, 11, 10, 10, 10, 9, 8, 7, 6, 6, 6, 5, 5, 5]

test "a window of any width gives the size of hill that it always has" {
  columns = each(0..=82)
  key_rows = match columns {
    0..=19 => narrow_key_rows[columns]
    20..=25 => 4
    26..=39 => 3
    40..=75 => 2
    else => 1
  }

  cells = new_app(1, (columns, 22 + key_rows)).world.land.cells
  expect (cells.columns, cells.rows) == (max(columns, 40), 40)
}

test "free play at 80 by 24 has the same hill as a commission" {
  expect new_app(11, (80, 24)).world.land == App.new_commission(11).world.land
}

test "a commission's explanation, goals and survey can be shown in any window" {
  var player = Player.on_commission(1)
  before = player.cave()
  for keys in ["", "x", "\r", "\t"] {
    _ = player.press(keys)
    for size in [(0, 0), (1, 1), (1, 300), (1000, 1), (2, 4), (39, 16), (500, 130)] {
      _ = player.resize(size)
      _ = player.wait(1)
      expect player.cave() == before and player.game.is_briefing == keys.is_empty()
    }
  }
}

// From the top down, each column of a new hill has sky, one band of grass or river, and stone.
fn expect_a_new_hill(halves: Grid<tui.Color>) {
  for x in 0..halves.columns {
    column = List.filled_by(halves.rows, y => halves.at(at(x, y)))
    ground = column.find_where(color => is_ground(color)) else panic("there's a hill")
    expect column[ground..].all(color => is_ground(color))
    expect bands(column, paint.grass) <= 1
    if x == halves.columns - 1 { expect bands(column, paint.still_water) == 1 }
  }
}

// Grass and stone have more red than blue, unlike sky and water. So does a stream's label.
fn is_ground(color: tui.Color) -> Bool {
  color is :rgb(red, _, blue) and red > blue and color != paint.lamplight.color(:true_color)
}

fn bands(column: [tui.Color], wanted: paint.Paint) -> Int {
  column
    .chunks_by(color => color == wanted.color(:true_color))
    .count(band => band[0] == wanted.color(:true_color))
}

test "a commission in a large window has one river, and no grass floats" {
  var player = Player.on_commission(11, each((120, 30), (120, 40)))
  _ = player.press("1")
  expect_a_new_hill(player.colors())
}

test "free play has one river after the window grows, and is as it was when it shrinks back" {
  var player = Player.new(11)
  _ = player.press(" ")
  before = player.frame().runs()
  _ = player.resize((120, 40))
  expect_a_new_hill(player.colors())
  _ = player.resize((80, 24))
  expect player.frame().runs() == before
}

test "a commission has the same result, and its light and marks the same pieces, in any window" {
  set_time_limit(120s)
  var player = winner(each((80, 24), (120, 30), (120, 40), (80, 45), (160, 45), (211, 57)))
  expect player.screen().lines()[1] == " {winning_result}"

  var pieces: List<Int> = [reading.pieces(player.colors(), paint.lamplight.color(:true_color))]
  for _ in 0..4 {
    _ = player.press("\t")
    pieces.push(reading.pieces(player.colors(), paint.mark.color(:true_color)))
  }

  expect pieces == [6, 1, 27, 1, 3]
}

test "at twice the size and without color, the hall's mark is a solid block" {
  set_time_limit(120s)
  var player = winner((160, 45))
  _ = player.press("\t")
  shown = player.glyphs(:no_color)
  for spot in shown.spots().filter(spot => 2 <= spot.y + 1 <= 43) {
    expect (shown.at(spot) == 'X') == (7 <= spot.x + 1 <= 56 and 19 <= spot.y + 1 <= 26)
    expect shown.at(spot) is not '*' | 'x'
  }
}

test "at twice the size, a stream's crack is one line under its arrow, and crosses one level line" {
  var player = Player.on_commission(11, (160, 45))
  _ = player.press("1")
  shown = player.glyphs(each(ColorSupport.true_color, :no_color))
  sink = player.game.world.sink_of(2)
  arrow = at(2 * sink.x, sink.y)
  expect shown.at(arrow.above()) == '3' and shown.at(arrow) == '▼'
  for y in arrow.y + 1..=20 {
    line = [-1, 0, 1, 2].map(by => "{shown.at(at(arrow.x + by, y))}").join("")
    expect line == if y + 1 == 21 { "─┼──" } else { "█│██" }
  }
}

test "without color, no sky shows through the grass of a large picture" {
  var player = Player.on_commission(11, each((120, 30), (120, 40), (211, 57)))
  _ = player.press("1")

  // A new hill has no overhang, so nothing is stone above and air below.
  shown = player.glyphs(:no_color)
  expect shown.spots().all(spot => shown.at(spot) != '▀')
}

// Whether the character in this column and row, counting from 1, is one of dripstone's.
fn shows_dripstone(shown: Grid<Char>, column: Int, row: Int) -> Bool {
  shown.at(at(column - 1, row - 1)) is '▼' | '▲' | '╥' | '╨' | '║'
}

test "without color, pillars that block a passage can be seen" {
  set_time_limit(120s)
  var player = Player.on_commission(4)
  _ = player.run_to(5000)
  _ = player.press("vvvv")
  lost = player.run_to(20_000)
  expect lost.contains("478 m² to walk") and lost.contains("17 m² cut off")
  for keys in ["", "\r"] {
    _ = player.wait(15)
    _ = player.press(keys)
    _ = player.resize((80, 24))
    shown = player.glyphs(:no_color)
    expect [20, 21, 22, 25, 26, 31, 64].all(column => shows_dripstone(shown, column, 12))
    expect [20, 22, 26, 31].all(column => shows_dripstone(shown, column, 13))

    _ = player.resize((160, 45))
    large = player.glyphs(:no_color)
    for column in [20, 22, 26, 31] {
      expect shows_dripstone(large, 2 * column, 23) and shows_dripstone(large, 2 * column, 24)
    }
  }
}

test "a win's figures are all there at 60 columns, and none is cut in a narrower window" {
  set_time_limit(120s)
  var player = winner()
  (before, printed) = (player.frame().runs(), report(player.game))
  result = player.resize((60, 24)).lines()[1]
  expect result.contains("gold") and reading.numbers(result) == ["7,530", "200", "39", "56"]

  whole = reading.numbers(printed)
  for columns in 10..80 {
    lines = player.resize((columns, 24)).lines()
    expect reading.numbers(lines.join("\n")).all(number => whole.has(number))
    expect lines[1].ends_with("…") or reading.numbers(lines[1]) == ["7,530", "200", "39", "56"]
  }

  _ = player.resize((80, 24))
  expect player.frame().runs() == before
  _ = player.resize((45, 24))
  _ = player.press("q")
  expect player.session.has_quit() and report(player.game) == printed
  expect printed.ends_with(winning_result)
}

test "at 60 columns, the top line and a commission's line give every figure" {
  var player = Player.on_commission(11, (60, 24))
  goals = " Hall 0/200  Grotto 0/25  Trek 0/45  Gold by 10,000"
  lines = player.press("1").lines()
  expect lines[0] == " Year 0       paused  Rain ●●○○ steady   Walkable 0 m²"
  expect lines[21] == goals and player.press("\r").lines()[1] == goals
  expect player.press("\r" + down).lines()[21]
    == " Hall 0/200  Grotto 0/25  Trek 0/45  Rain too light"
}

// The top line, the line under the picture, and a survey's banner, where there are rows for them.
fn Player.words_in(edit self, window: (Int, Int)) -> List<Text> {
  (lines, height) = (@resize(window).lines(), picture_rows(window))
  var rows: List<Int> = [0, 1 + height]
  if @game.mode is :surveying(_) and @game.order is not none and height > 0 { rows.push(1) }
  rows.filter(row => row < window.1).map(row => lines.get(row) else "")
}

// Each line is compared with the same one in a window that has room for it.
fn Player.expect_whole_numbers(edit self) {
  wide = @words_in((200, 12))
  for columns in 1..=82 {
    for rows in [1, 2, 3, 13] {
      for index, line in @words_in((columns, rows)) {
        (shown, whole) = (reading.numbers(line), reading.numbers(wide[index]))
        expect shown.all(number => whole.has(number))
        if line.ends_with("…") { continue }
        expect line == wide[index] or not wide[index].starts_with(line)

        // The top line may leave out the size of the cave, which is its second figure.
        is_without_cave = line.contains("Walkable") and shown == [whole[0], whole[2]]
        expect shown.sorted() == whole.sorted() or is_without_cave
      }
    }
  }
}

test "no window shows part of a number, and a line that's cut short says so" {
  set_time_limit(120s)
  var player = match each(0..4) {
    0 => winner()
    1 => halfway()
    2 => Player.on_commission(4_294_967_295)
    else => Player.on_commission(4)
  }

  if player.game.seed == 4 { _ = player.run_to(20_000) }
  player.game.resume()
  for keys in ["x", down.repeat(3), "\r", "\t", "\t", "\t", "\t"] {
    _ = player.press(keys)
    player.expect_whole_numbers()
  }
}

test "a commission's explanation covers a line wholly or not at all, and breaks no number" {
  set_time_limit(120s)
  var player = Player.on_commission(11), without = Player.on_commission(11)
  _ = without.press("x")
  whole = reading.numbers(commission_text.briefing())
  (narrowest, widest, tallest) = each((2, 12, 130), (13, 72, 20), (73, 78, 14), (126, 126, 14))
  for columns in narrowest..=widest {
    for rows in 1..=tallest {
      (lines, behind) =
        (player.resize((columns, rows)).lines(), without.resize((columns, rows)).lines())
      var to_come = copy whole
      for row, line in lines {
        if behind.get(row) == line { continue }
        is_all_box = "╭│╰".char_list().has(line.char_list()[0]) and line.char_count() == columns
        expect is_all_box or 1 <= row <= picture_rows((columns, rows))
        if not is_all_box or columns > 72 { continue }

        // Its numbers come in their order, though some may be left out.
        for number in reading.numbers(line) {
          expect to_come.has(number)
          to_come.remove_range(0, (to_come.find(number) else never) + 1)
        }
      }
    }
  }
}

test "the top line has room at 60 columns for the largest cave, after a hundred million years" {
  line = status(App.new_commission(1), :shortest).map(run => run.text).join("")
  expect line == " Year 0       paused  Rain steady   Walkable 0 m²"
  expect line.replace("0      ", "100,000,000").replace("0 m²", "80,000 m²").char_count() <= 60
}

fn Player.on_terminal(edit self, palette: ColorSupport) -> tui.Frame {
  reading.on_terminal(@frame(palette), palette)
}

// The colors that a terminal of 80 by 24 gives these cells.
fn Player.colors_of(edit self, palette: ColorSupport, cells: [Spot]) -> List<tui.Color> {
  halves = reading.colors(@on_terminal(palette), 1, 21)
  var found = List<tui.Color>()
  for spot in cells { found.push_unique(halves.at(spot)) }
  found
}

fn Player.cells_where(self, is_wanted: fn(Cell, Cell) -> Bool) -> List<Spot> {
  land = @game.world.land
  land.cells.spots().filter(spot => is_wanted(land.cell(spot), land.cell(spot.above())))
}

fn Player.bedrock_under_grass(self) -> List<Spot> {
  @cells_where((here, above) => here.kind is :rock and above.kind is not :outdoors)
}

fn Player.dry_sky(self) -> List<Spot> {
  world = @game.world
  @cells_where((here, _) => here.kind is :outdoors)
    .filter(spot => not world.land.is_river(spot) and not world.current.is_wet(spot))
}

test "with 16 colors, the arrows and the river can be seen in every rain" {
  var player = Player.new(11)
  _ = player.press(" " + down + down + up.repeat(each(0..5)))
  arrows = reading.styles_of(player.on_terminal(:ansi16), "▼")
  expect arrows.size == 3 and arrows.all(style => style.color != style.background)

  _ = player.press(each("", "\r"))
  river = player.colors_of(:ansi16, player.game.world.land.river())
  sky = player.colors_of(:ansi16, player.dry_sky().filter(spot => spot.x >= 66))
  rock = player.colors_of(:ansi16, player.cells_where((here, _) => here.kind is :rock))
  expect river.all(color => not sky.has(color) and not rock.has(color))
}

test "with 16 colors, bedrock isn't the color of rubble or of full dripstone" {
  set_time_limit(120s)
  var player = winner()
  _ = player.press("\r")
  rock = player.colors_of(:ansi16, player.cells_where((here, _) => here.kind is :rock))
  rubble = player.colors_of(:ansi16, player.cells_where((here, _) => here.kind is :rubble))
  full = player.colors_of(:ansi16, player.cells_where((here, _) => here.is_filled()))
  expect not rubble.is_empty() and not full.is_empty()
  expect (rubble + full).all(color => not rock.has(color))
}

test "with 256 colors, bedrock is gray, and a monsoon's survey has a blue sky" {
  var player = Player.new(11)
  _ = player.press(" " + up + up)
  expect player.colors_of(:ansi256, player.bedrock_under_grass()).all(reading.is_gray)
  _ = player.press("\r")
  rock = player.colors_of(:ansi256, player.cells_where((here, _) => here.kind is :rock))
  river = player.colors_of(:ansi256, player.game.world.land.river())
  for color in player.colors_of(:ansi256, player.dry_sky()) {
    expect reading.is_blue(color) and not rock.has(color) and not river.has(color)
  }
}

test "with 16 or 256 colors, just the counted cells are lit, and just the hall is marked" {
  set_time_limit(120s)
  var player = winner()
  for palette in [ColorSupport.ansi16, :ansi256] {
    found = copy player.game.findings
    for (keys, cells, count) in [
      ("", found.walkable.keys(), 583),
      ("\t", (hall.largest(found.walkable) else panic("it's a win")).cells().keys(), 200),
    ] {
      _ = player.press(keys)
      [color] = player.colors_of(palette, cells) else panic("they should have one color")
      halves = reading.colors(player.on_terminal(palette), 1, 21)
      expect halves.spots().filter(spot => halves.at(spot) == color).size == count
    }

    _ = player.press("\t".repeat(4))
  }
}

test "in a narrow window, every crack has a line under a stream's arrow, in stone that stays put" {
  var player = Player.on_commission(11, each((80, 24), (70, 25), (60, 25), (40, 25)))
  _ = player.press("1" + left.repeat(9))
  first = player.glyphs(:true_color)
  stone =
    first.spots().filter(spot => "▀▄█".contains("{first.at(spot)}") or is_line(first.at(spot)))
  expect player.game.world.land.sinks.size == 9
  for _ in 0..9 {
    shown = player.glyphs(:true_color)
    label = shown.spots().first_where(spot => shown.at(spot) == '◂') else panic("it has a label")
    arrow = label.moved(1, 1)
    expect shown.at(arrow) == '▼' and [1, 2, 3].any(by => is_line(shown.at(arrow.moved(0, by))))
    expect stone.all(spot => shown.at(spot) == first.at(spot))
    _ = player.press(right)
  }
}

fn is_line(glyph: Char) -> Bool { "│┃╭╮╯╰├┤┬┴┼─".contains("{glyph}") }
