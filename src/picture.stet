// Draws the cross-section. Each half of a character shows a cell. Those are neighbors, one above
// the other, or in a stretched picture they may be the same cell.
import colors { ColorSupport }
import extra/tui { Frame }
import ./app { App }
import ./cell
import ./grid { Spot }
import ./hill { Hill }
import ./layout { Patch }
import ./paint { Paint }
import ./picture/cell_colors { lit_paint, space_paint, unlit, water_paint }
import ./picture/crack_lines
import ./picture/dripstone_symbols { symbol_in }
import ./picture/scene { has_half_block, has_raindrop, is_lit, is_marked, is_stone, shows_water }
import ./picture/stream_labels

data Tile { glyph: Char, ink: Paint, paper: Paint }

// How the whole picture is drawn.
data Look { palette: ColorSupport, is_enlarged: Bool }

fn Look.has_color(self) -> Bool { @palette is not :plain | :no_color }
fn Look.has_few_colors(self) -> Bool { @palette is :ansi16 | :ansi256 }

// The picture is stretched to fill the frame, which needn't be the one that the hill was made for.
pub fn draw(edit frame: Frame, game: App, palette: ColorSupport) {
  cells = game.world.land.cells
  sinks = game.world.land.sinks.map(sink => sink.x)
  fit = layout.of((cells.columns, cells.rows), (frame.columns, frame.rows), kept: sinks)
  look = Look { palette, is_enlarged: fit.is_enlarged() }
  columns = List.filled_by(frame.columns, column => fit.locate_column(column))
  for row in 0..frame.rows {
    (upper, lower) = (fit.down.locate(2 * row), fit.down.locate(2 * row + 1))
    for column, across in columns {
      tile = tile_at(game, layout.patch(across, upper), layout.patch(across, lower), look)
      frame.put(column, row, "{tile.glyph}", paint.style(tile.ink, tile.paper, palette))
    }
  }

  if game.mode is :growing { stream_labels.draw(edit frame, game, fit, palette) }
}

spec fn is_bedrock_or_rubble(land: Hill, spot: Spot) -> Bool {
  land.cell(spot).kind is :rock | :crack | :rubble
}

spec fn is_full_of_dripstone(land: Hill, spot: Spot) -> Bool {
  land.cell(spot).kind is :stalactite | :stalagmite and not cell.is_open_space(land.cell(spot))
}

fn tile_at(game: App, top: Patch, bottom: Patch, look: Look) -> Tile {
  // Without color, a block always means stone.
  claim if not look.has_color() and result.glyph is '▀' | '▄' | '█' {
    is_bedrock_or_rubble(game.world.land, top.spot)
      or is_bedrock_or_rubble(game.world.land, bottom.spot)
  }

  // Without color, only a mark hides a cell that dripstone fills.
  spec pair = [top.spot, bottom.spot]
  claim if not look.has_color()
      and pair.any(spot => is_full_of_dripstone(game.world.land, spot))
      and not pair.any(spot => is_marked(game, spot)) {
    result.glyph is '▼' | '▲' | '║' | '╥' | '╨' | '▽' | '△'
  }

  if marked_tile(game, top.spot, bottom.spot, look.has_color()) is some(marked) { return marked }
  tile = colored_tile(game, top, bottom, look)
  if look.has_color() {
    tile
  } else {
    Tile { ..tile, glyph: plain_glyph(game, top.spot, bottom.spot) else tile.glyph }
  }
}

// It's none if neither cell is marked. Nothing else is drawn in a mark's color, or with its shapes.
fn marked_tile(game: App, top: Spot, bottom: Spot, has_color: Bool) -> Tile? {
  match (is_marked(game, top), is_marked(game, bottom)) {
    (true, true) => Tile { glyph: 'X', ink: paint.darkness, paper: paint.mark }
    (true, false) => Tile {
      glyph: if has_color { '▀' } else { '*' },
      ink: paint.mark,
      paper: lit_paint(game, bottom),
    }
    (false, true) => Tile {
      glyph: if has_color { '▄' } else { 'x' },
      ink: paint.mark,
      paper: lit_paint(game, top),
    }
    (false, false) => none
  }
}

// The stone is always the ink, so that it's still drawn on a terminal without colors.
fn colored_tile(game: App, top: Patch, bottom: Patch, look: Look) -> Tile {
  land = game.world.land
  (upper, lower) = (lit_paint(game, top.spot), lit_paint(game, bottom.spot))
  match (is_stone(land, top.spot), is_stone(land, bottom.spot)) {
    (true, true) => stone_tile(game, top, bottom, upper, lower, look)
    (true, false) => Tile { glyph: '▀', ink: upper, paper: lower }
    (false, true) => Tile { glyph: '▄', ink: lower, paper: upper }
    (false, false) => space_tile(game, top.spot, bottom.spot, upper, lower)
  }
}

// What a cell shows on a terminal without colors. A `filled` cell is full of dripstone.
type Half = stone | filled | water | light | other

fn half_at(game: App, spot: Spot) -> Half {
  land = game.world.land
  if is_stone(land, spot) { return :stone }
  if land.cell(spot).is_filled() { return :filled }
  if is_lit(game, spot) { return :light }
  if shows_water(game.world, spot) { :water } else { :other }
}

// Without color, water, light and full dripstone need shapes of their own. It's none if the usual
// one will do.
fn plain_glyph(game: App, top: Spot, bottom: Spot) -> Char? {
  land = game.world.land
  match (half_at(game, top), half_at(game, bottom)) {
    (:water, :water) => '≈'
    (:water, :other) | (:other, :water) => '~'
    (:water, :light) | (:light, :water) => ';'
    (:water, :stone) => '≃'
    (:stone, :water) => '≂'
    (:stone, :filled) => '╥'
    (:filled, :stone) => '╨'
    (:filled, :water) => '▽'
    (:water, :filled) => '△'
    (:stone, _) | (_, :stone) => none
    (:light, :other) => symbol_in(land, top, bottom)?.colorless else '˙'
    (:other, :light) => symbol_in(land, top, bottom)?.colorless else '.'
    else => symbol_in(land, top, bottom)?.colorless
  }
}

// Two cells of air, water or dripstone.
fn space_tile(game: App, top: Spot, bottom: Spot, upper: Paint, lower: Paint) -> Tile {
  match (is_lit(game, top), is_lit(game, bottom)) {
    (true, true) => {
      glyph = symbol_in(game.world.land, top, bottom)?.in_color else '·'
      return Tile { glyph, ink: paint.rubble, paper: lower }
    }
    (true, false) | (false, true) => return Tile { glyph: '▀', ink: upper, paper: lower }
    (false, false) => {}
  }

  if symbol_in(game.world.land, top, bottom) is some(symbol) {
    behind = space_paint(game, bottom)
    is_in_gorge = game.findings.gorge.has(top) or game.findings.gorge.has(bottom)
    return Tile {
      glyph: symbol.in_color,
      ink: paint.calcite,
      paper: if is_in_gorge { unlit(game, behind) } else { behind },
    }
  }

  match (shows_water(game.world, top), shows_water(game.world, bottom)) {
    (true, true) => Tile { glyph: '≈', ink: upper.toward(paint.foam, 0.15), paper: lower }
    (true, false) => Tile { glyph: '▀', ink: upper, paper: lower }
    (false, true) => Tile { glyph: '▄', ink: lower, paper: upper }
    _ if game.mode is :growing and has_raindrop(game, top, bottom) => Tile {
      glyph: '╎',
      ink: paint.raindrop,
      paper: lower,
    }
    else => Tile { glyph: ' ', ink: upper, paper: lower }
  }
}

// Two cells of stone, with the line of any crack in them.
fn stone_tile(
  game: App,
  top: Patch,
  bottom: Patch,
  upper: Paint,
  lower: Paint,
  look: Look,
) -> Tile {
  if crack_lines.line_in(game.world.land, top, bottom, look.is_enlarged) is some(line) {
    return cracked_tile(game, line, upper, lower)
  }

  is_split = if look.is_enlarged {
    // Without color, half blocks would open gaps in an enlarged cell.
    look.has_color() and upper != lower
  } else if look.has_few_colors() {
    // Neither half may be shown in the shades of another stuff.
    has_half_block(game, top.spot, bottom.spot) or upper.stuff != lower.stuff
  } else {
    has_half_block(game, top.spot, bottom.spot)
  }

  Tile { glyph: if is_split { '▀' } else { '█' }, ink: upper, paper: lower }
}

fn cracked_tile(game: App, line: crack_lines.Line, upper: Paint, lower: Paint) -> Tile {
  is_wet = shows_water(game.world, line.crack)

  // With few colors, rubble behind a line is still rubble, and bedrock under grass is still gray.
  stuff = if upper.stuff is :rubble { upper.stuff } else { lower.stuff }
  Tile {
    glyph: line.glyph,
    ink: if is_wet { water_paint(game, line.crack) } else { paint.dry_crack },
    paper: Paint { ..upper.toward(lower, 0.5), stuff },
  }
}
