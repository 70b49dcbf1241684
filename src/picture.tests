import ./cell { Cell }
import ./picture/cell_colors { lit_paint }
import ./picture/samples {
  Columns, Rows, drawn, game_in, jumbled_game, letters_of, plain_blocks, surveyed_jumble,
}
import ./reading
import ./sketch { at, hill_of }

test "a mark shows just its own cells, and looks like nothing else, with or without color" {
  var glyphs = Set<Char>()
  for seed in 0..60 {
    var game = jumbled_game(seed)
    game.start_survey()
    for _ in 0..4 {
      game.tick()
      game.mark_next()
      cells = game.marked?.cells else panic("there are four subjects")
      for top in game.world.land.cells.spots().filter(spot => spot.y % 2 == 0) {
        halves = (cells.has(top), cells.has(at(top.x, top.y + 1)))
        glyph = colorless.own_glyph(game, top)
        expect (glyph is 'X' | '*', glyph is 'X' | 'x') == halves
        expect halves_in_mark_color(colored.own_tile(game, top)) == halves
        glyphs.add(glyph)
      }
    }
  }

  expect "X*x".char_list().all(glyph => glyphs.has(glyph))
}

fn halves_in_mark_color(tile: colored.Tile) -> (Bool, Bool) {
  (ink, paper) = (
    tile.ink.color(:true_color) == paint.mark.color(:true_color),
    tile.paper.color(:true_color) == paint.mark.color(:true_color),
  )
  match tile.glyph {
    '▀' => (ink, paper)
    '▄' => (paper, ink)
    else => (paper, paper)
  }
}

test "light and marks cover just the blocks of their cells" (
  seed: u16,
  columns: Columns,
  rows: Rows,
) {
  var game = surveyed_jumble(seed)
  blocks = plain_blocks(game.world.land, columns, rows)
  for _ in 0..5 {
    marked = game.marked?.cells else Set<Spot>()
    colors = reading.colors(drawn(game, (columns, rows), :true_color), 0, rows)
    glyphs = reading.glyphs(drawn(game, (columns, rows), :no_color), 0, rows)
    for half in blocks.spots() {
      (spot, color, glyph) = (blocks.at(half), colors.at(half), glyphs.at(at(half.x, half.y / 2)))
      expect (color == paint.mark.color(:true_color)) == marked.has(spot)
      expect (glyph == 'X' or glyph == ['*', 'x'][half.y % 2]) == marked.has(spot)
      expect (color == paint.lamplight.color(:true_color))
        == (game.findings.walkable.has(spot) and not marked.has(spot))
    }

    game.mark_next()
  }
}

test "each half of an enlarged picture shows what's in its own cell, with or without color" (
  seed: u16,
  columns: Columns,
  rows: Rows,
  is_growing: Bool,
) {
  // At its own size, grass and rubble are half blocks even without color.
  if (columns, rows) == (14, 6) { return }

  var game = surveyed_jumble(seed)
  if is_growing { game.resume() }
  land = game.world.land
  blocks = plain_blocks(land, columns, rows)
  colors = reading.colors(drawn(game, (columns, rows), :true_color), 0, rows)
  glyphs = reading.glyphs(drawn(game, (columns, rows), :no_color), 0, rows)
  sink = blocks.spots().first_where(half => blocks.at(half) == game.world.sink_of(0))
  label_row = max((sink else panic("every cell is shown")).y / 2 - 2, 0)
  for place in glyphs.spots() {
    // The streams' numbers and their arrow cover part of these two rows.
    if is_growing and 0 <= place.y - label_row < 2 { continue }

    halves = [0, 1].map(half => at(place.x, 2 * place.y + half))
    glyph = glyphs.at(place)
    expect meanings(glyph).has(letters_of(game, halves.map(half => blocks.at(half))))
    expect if glyph is '▾' | '▴' | '▼' | '▲' {
      halves.any(half => land.cell(blocks.at(half)).is_dripstone())
    }

    if glyph is '▀' | '▄' | '█' {
      for half in halves {
        expect colors.at(half) == lit_paint(game, blocks.at(half)).color(:true_color)
      }
    }
  }
}

// The letters of what a symbol may stand for without color, top half first.
table meanings(glyph: Char) -> List<Text> {
  '█'               => ["##"]
  '▀'               => ["#.", "#L"]
  '▄'               => [".#", "L#"]
  '≈'               => ["~~"]
  '~'               => ["~.", ".~"]
  '≂'               => ["#~"]
  '≃'               => ["~#"]
  ';'               => ["~L", "L~"]
  '˙'               => ["L."]
  '.'               => [".L"]
  '·'               => ["LL", "##"]
  ' ' or '╎'        => [".."]
  '▾' or '▴'        => ["..", "L.", ".L", "LL"]
  '▼' or '▲' or '║' => ["..", "L.", ".L", "LL", "D.", ".D", "DL", "LD", "DD"]
  '╥'               => ["#D"]
  '╨'               => ["D#"]
  '▽'               => ["D~"]
  '△'               => ["~D"]
  else              => ["##"]
}

test "at its own size, grass and rubble are half blocks, and two rows of cracks are one line" {
  var land = hill_of("       \n       \n##1####\n##11###\n#..1###\n#..111~")
  land.cells.at(at(1, 4)) = Cell { kind: :rubble, stone: cell.metre / 2 }
  land.cells.at(at(1, 5)) = land.cells.at(at(1, 4))
  var game = game_in(land, at(2, 2), :drought)
  expect drawn(game, (7, 3), :true_color).text().lines()[1..] == ["▀▀├╮▀▀█", "█▀ ┴──▀"]
}
