import ./cave
import ./cell { Cell }
import ./picture/samples {
  Columns, Rows, Thing, drawn, game_in, grown_game, jumbled_game, letters_of, plain_blocks,
  surveyed_jumble, thing_at,
}
import ./reading
import ./sketch { at, hill_of }

// The character that shows this cell and the one below it, at the hill's own size.
fn own_tile(game: App, top: Spot) -> Tile {
  tile_at(
    game,
    Patch { spot: top },
    Patch { spot: top.below() },
    is_enlarged: false,
    palette: :true_color,
  )
}

// The picture of a pit that's 9 m deep, in a monsoon. It leaves out the floor, which has grass only
// if it was always outdoors.
fn pit_tiles(filling: Str, is_surveying: Bool) -> List<Tile> {
  (sky, floor) = (" ".repeat(filling.size), "#".repeat(filling.size))
  land = hill_of("{sky}    \n" + "#{filling}#1#\n".repeat(9) + "{floor}##1~")
  var game = game_in(land, at(filling.size + 2, 1), :monsoon)
  if is_surveying {
    game.start_survey()
    for _ in 0..10 { game.tick() }
  }

  land.cells.spots().filter(top => top.y % 2 == 0 and top.y < 10).map(top => own_tile(game, top))
}

test "a gorge is drawn just as the outdoors is, with its rain, and a shaft isn't" {
  (width, is_gorge) = each((30, true), (7, true), (6, false))
  is_surveying = each(false, true)
  pit = pit_tiles(".".repeat(width), is_surveying)
  expect (pit == pit_tiles(" ".repeat(width), is_surveying)) == is_gorge
}

test "a gorge is still sky where it shares a character with a shaft or a stalagmite" {
  var land = hill_of(" ".repeat(11) + "\n" + "#.......#1#\n".repeat(2) + "#.##.#.##1#\n#########1~")
  land.cells.at(at(4, 3)) = Cell { kind: :stalagmite, stone: cell.most_dripstone }
  var game = game_in(land, at(9, 1), :drought)

  // The cell under it has the daylight that reaches a metre down any sinkhole.
  mouth = paint.darkness.mixed_with(cell_colors.sky_paint(game.world, at(1, 3)), 0.8)
  expect own_tile(game, at(each(1, 4), 2)).paper == mouth
}

test "the sky behind a stalagmite in a gorge darkens for the survey, as the rest does" {
  var land = hill_of(" ".repeat(11) + "\n" + "#.......#1#\n".repeat(3) + "#########1~")
  land.cells.at(at(4, 3)) = Cell { kind: :stalagmite, stone: cell.metre / 4 }
  var game = game_in(land, at(9, 1), :drought)
  if each(false, true) { game.start_survey() }
  [beside, behind] = [3, 4].map(x => own_tile(game, at(x, 2))) else never
  expect behind.glyph == '▴' and behind.paper == beside.paper
}

test "a mark shows just its own cells, and looks like nothing else, with or without color" {
  var glyphs = Set<Char>()
  for seed in 0..60 {
    var game = jumbled_game(seed)
    game.start_survey()
    for _ in 0..4 {
      game.tick()
      game.mark_next()
      cells = game.marked?.cells else panic("there are four subjects")
      for top in game.world.land.cells.spots().filter(spot => spot.y % 2 == 0) {
        halves = (cells.has(top), cells.has(at(top.x, top.y + 1)))
        glyph = colorless.own_glyph(game, top)
        expect (glyph is 'X' | '*', glyph is 'X' | 'x') == halves
        expect halves_in_mark_color(own_tile(game, top)) == halves
        glyphs.add(glyph)
      }
    }
  }

  expect "X*x".char_list().all(glyph => glyphs.has(glyph))
}

fn halves_in_mark_color(tile: Tile) -> (Bool, Bool) {
  (ink, paper) = (
    tile.ink.color(:true_color) == paint.mark.color(:true_color),
    tile.paper.color(:true_color) == paint.mark.color(:true_color),
  )
  match tile.glyph {
    '▀' => (ink, paper)
    '▄' => (paper, ink)
    else => (paper, paper)
  }
}

test "light and marks cover just the blocks of their cells" (
  seed: u16,
  columns: Columns,
  rows: Rows,
) {
  var game = surveyed_jumble(seed)
  blocks = plain_blocks(game.world.land, columns, rows)
  for _ in 0..5 {
    marked = game.marked?.cells else Set<Spot>()
    colors = reading.colors(drawn(game, (columns, rows), :true_color), 0, rows)
    glyphs = reading.glyphs(drawn(game, (columns, rows), :no_color), 0, rows)
    for half in blocks.spots() {
      (spot, color, glyph) = (blocks.at(half), colors.at(half), glyphs.at(at(half.x, half.y / 2)))
      expect (color == paint.mark.color(:true_color)) == marked.has(spot)
      expect (glyph == 'X' or glyph == ['*', 'x'][half.y % 2]) == marked.has(spot)
      expect (color == paint.lamplight.color(:true_color))
        == (game.findings.walkable.has(spot) and not marked.has(spot))
    }

    game.mark_next()
  }
}

test "each half of an enlarged picture shows what's in its own cell, with or without color" (
  seed: u16,
  columns: Columns,
  rows: Rows,
  is_growing: Bool,
) {
  // At its own size, grass and rubble are half blocks even without color.
  if (columns, rows) == (14, 6) { return }

  var game = surveyed_jumble(seed)
  if is_growing { game.resume() }
  land = game.world.land
  blocks = plain_blocks(land, columns, rows)
  colors = reading.colors(drawn(game, (columns, rows), :true_color), 0, rows)
  glyphs = reading.glyphs(drawn(game, (columns, rows), :no_color), 0, rows)
  sink = blocks.spots().first_where(half => blocks.at(half) == game.world.sink_of(0))
  label_row = max((sink else panic("every cell is shown")).y / 2 - 2, 0)
  for place in glyphs.spots() {
    // The streams' numbers and their arrow cover part of these two rows.
    if is_growing and 0 <= place.y - label_row < 2 { continue }

    halves = [0, 1].map(half => at(place.x, 2 * place.y + half))
    glyph = glyphs.at(place)
    expect meanings(glyph).has(letters_of(game, halves.map(half => blocks.at(half))))
    expect if glyph is '▾' | '▴' | '▼' | '▲' {
      halves.any(half => land.cell(blocks.at(half)).is_dripstone())
    }

    if glyph is '▀' | '▄' | '█' {
      for half in halves {
        expect colors.at(half) == lit_paint(game, blocks.at(half)).color(:true_color)
      }
    }
  }
}

// The letters of what a symbol may stand for without color, top half first.
table meanings(glyph: Char) -> List<Text> {
  '█'               => ["##"]
  '▀'               => ["#.", "#L"]
  '▄'               => [".#", "L#"]
  '≈'               => ["~~"]
  '~'               => ["~.", ".~"]
  '≂'               => ["#~"]
  '≃'               => ["~#"]
  ';'               => ["~L", "L~"]
  '˙'               => ["L."]
  '.'               => [".L"]
  '·'               => ["LL", "##"]
  ' ' or '╎'        => [".."]
  '▾' or '▴'        => ["..", "L.", ".L", "LL"]
  '▼' or '▲' or '║' => ["..", "L.", ".L", "LL", "D.", ".D", "DL", "LD", "DD"]
  '╥'               => ["#D"]
  '╨'               => ["D#"]
  '▽'               => ["D~"]
  '△'               => ["~D"]
  else              => ["##"]
}

test "at its own size, grass and rubble are half blocks, and two rows of cracks are one line" {
  var land = hill_of("       \n       \n##1####\n##11###\n#..1###\n#..111~")
  land.cells.at(at(1, 4)) = Cell { kind: :rubble, stone: cell.metre / 2 }
  land.cells.at(at(1, 5)) = land.cells.at(at(1, 4))
  var game = game_in(land, at(2, 2), :drought)
  expect drawn(game, (7, 3), :true_color).text().lines()[1..] == ["▀▀├╮▀▀█", "█▀ ┴──▀"]
}

// Adds the color that a terminal gives each half character, with what's in that half.
fn add_colors(
  game: App,
  size: (Size, Size),
  palette: ColorSupport,
  edit seen: List<(Thing, tui.Color)>,
) {
  frame = reading.on_terminal(drawn(game, size, palette), palette)
  (colors, glyphs) = (reading.colors(frame, 0, size.1), reading.glyphs(frame, 0, size.1))
  blocks = plain_blocks(game.world.land, size.0, size.1)
  sink_rows = [0, 1, 2].map(stream => {
    (game.world.sink_of(stream).y * 2 * size.1).ceil_div(game.world.land.cells.rows) / 2
  })

  for half in blocks.spots() {
    // The streams' numbers and arrows cover cells, and a dripstone's symbol has one color behind
    // both of its halves.
    row = half.y / 2
    is_covered = glyphs.at(at(half.x, row)) is '▾' | '▴' | '▼' | '▲'
      or (game.mode is :growing and sink_rows.any(sink => 0 <= row - max(sink - 2, 0) < 2))
    thing = thing_at(game, blocks.at(half))
    seen.push_unique(
      (if is_covered and thing is :sky | :water { :other } else { thing }, colors.at(half))
    )
  }
}

test "with 16 or 256 colors, each thing keeps colors of its own, in every rain and at dusk" {
  set_time_limit(120s)
  palette = each(ColorSupport.ansi16, :ansi256)
  var seen = List<(Thing, tui.Color)>(), grown = grown_game()
  for seed in 0..80 {
    // These are only surveyed, since a jumble's streams may be drawn over stone.
    var game = surveyed_jumble(seed)
    for _ in 0..=seed % 4 {
      for size in [(14, 6), (17, 8)] { add_colors(game, size, palette, edit seen) }
      game.mark_next()
    }
  }

  for rain in cave.Rain.all {
    app.choose_rain(edit grown, rain)
    for size in [(40, 14), (50, 19)] {
      add_colors(grown, size, palette, edit seen)
      grown.start_survey()
      for _ in 0..30 { grown.tick() }
      add_colors(grown, size, palette, edit seen)
      grown.resume()
    }
  }

  expect Thing.all.all(thing => seen.any(((found, _)) => found == thing))
  for (thing, color) in seen {
    expect if thing is :sky { reading.is_blue(color) }
    expect if thing is :bedrock { reading.is_gray(color) }
    for (other, other_color) in seen {
      match (thing, other) {
        (:sky, :grass | :bedrock | :water) | (:water, :grass | :bedrock) =>
          expect reading.are_plainly_different(color, other_color)
        (:bedrock, :rubble | :full_dripstone) => expect color != other_color
        (:lit | :marked, _) => expect (color == other_color) == (thing == other)
        else => {}
      }
    }
  }
}
