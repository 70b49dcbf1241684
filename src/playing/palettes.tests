// A terminal with 16 or 256 colors, or none.
import colors { ColorSupport }
import extra/tui
import ../cell { Cell }
import ../grid { Grid, Spot }
import ../hall
import ../reading
import ../sketch { at }
import ./player { Player, down, up, winner }

fn Player.on_terminal(edit self, palette: ColorSupport) -> tui.Frame {
  reading.on_terminal(@frame(palette), palette)
}

// The colors that a terminal of 80 by 24 gives these cells.
fn Player.colors_of(edit self, palette: ColorSupport, cells: [Spot]) -> List<tui.Color> {
  halves = reading.colors(@on_terminal(palette), 1, 21)
  var found = List<tui.Color>()
  for spot in cells { found.push_unique(halves.at(spot)) }
  found
}

fn Player.cells_where(self, is_wanted: fn(Cell, Cell) -> Bool) -> List<Spot> {
  land = @game.world.land
  land.cells.spots().filter(spot => is_wanted(land.cell(spot), land.cell(spot.above())))
}

fn Player.bedrock_under_grass(self) -> List<Spot> {
  @cells_where((here, above) => here.kind is :rock and above.kind is not :outdoors)
}

fn Player.dry_sky(self) -> List<Spot> {
  world = @game.world
  @cells_where((here, _) => here.kind is :outdoors)
    .filter(spot => not world.land.is_river(spot) and not world.current.is_wet(spot))
}

// Whether the character in this column and row, counting from 1, is one of dripstone's.
fn shows_dripstone(shown: Grid<Char>, column: Int, row: Int) -> Bool {
  shown.at(at(column - 1, row - 1)) is '▼' | '▲' | '╥' | '╨' | '║'
}

test "with 16 colors, the arrows and the river can be seen in every rain" {
  var player = Player.new(11)
  _ = player.press(" " + down + down + up.repeat(each(0..5)))
  arrows = reading.styles_of(player.on_terminal(:ansi16), "▼")
  expect arrows.size == 3 and arrows.all(style => style.color != style.background)

  _ = player.press(each("", "\r"))
  river = player.colors_of(:ansi16, player.game.world.land.river())
  sky = player.colors_of(:ansi16, player.dry_sky().filter(spot => spot.x >= 66))
  rock = player.colors_of(:ansi16, player.cells_where((here, _) => here.kind is :rock))
  expect river.all(color => not sky.has(color) and not rock.has(color))
}

test "with 16 colors, bedrock isn't the color of rubble or of full dripstone" {
  set_time_limit(120s)
  var player = winner()
  _ = player.press("\r")
  rock = player.colors_of(:ansi16, player.cells_where((here, _) => here.kind is :rock))
  rubble = player.colors_of(:ansi16, player.cells_where((here, _) => here.kind is :rubble))
  full = player.colors_of(:ansi16, player.cells_where((here, _) => here.is_filled()))
  expect not rubble.is_empty() and not full.is_empty()
  expect (rubble + full).all(color => not rock.has(color))
}

test "with 256 colors, bedrock is gray, and a monsoon's survey has a blue sky" {
  var player = Player.new(11)
  _ = player.press(" " + up + up)
  expect player.colors_of(:ansi256, player.bedrock_under_grass()).all(reading.is_gray)
  _ = player.press("\r")
  rock = player.colors_of(:ansi256, player.cells_where((here, _) => here.kind is :rock))
  river = player.colors_of(:ansi256, player.game.world.land.river())
  for color in player.colors_of(:ansi256, player.dry_sky()) {
    expect reading.is_blue(color) and not rock.has(color) and not river.has(color)
  }
}

test "with 16 or 256 colors, just the counted cells are lit, and just the hall is marked" {
  set_time_limit(120s)
  var player = winner()
  for palette in [ColorSupport.ansi16, :ansi256] {
    found = copy player.game.findings
    for (keys, cells, count) in [
      ("", found.walkable.keys(), 583),
      ("\t", (hall.largest(found.walkable) else panic("it's a win")).cells().keys(), 200),
    ] {
      _ = player.press(keys)
      [color] = player.colors_of(palette, cells) else panic("they should have one color")
      halves = reading.colors(player.on_terminal(palette), 1, 21)
      expect halves.spots().filter(spot => halves.at(spot) == color).size == count
    }

    _ = player.press("\t".repeat(4))
  }
}

test "without color, pillars that block a passage can be seen" {
  set_time_limit(120s)
  var player = Player.on_commission(4)
  _ = player.run_to(5000)
  _ = player.press("vvvv")
  lost = player.run_to(20_000)
  expect lost.contains("478 m² to walk") and lost.contains("17 m² cut off")
  for keys in ["", "\r"] {
    _ = player.wait(15)
    _ = player.press(keys)
    _ = player.resize((80, 24))
    shown = player.glyphs(:no_color)
    expect [20, 21, 22, 25, 26, 31, 64].all(column => shows_dripstone(shown, column, 12))
    expect [20, 22, 26, 31].all(column => shows_dripstone(shown, column, 13))

    _ = player.resize((160, 45))
    large = player.glyphs(:no_color)
    for column in [20, 22, 26, 31] {
      expect shows_dripstone(large, 2 * column, 23) and shows_dripstone(large, 2 * column, 24)
    }
  }
}
