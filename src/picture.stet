// Draws the cross-section. Each half of a character shows a cell. Those are neighbors, one above
// the other, or in a stretched picture they may be the same cell.
import colors { ColorSupport }
import extra/tui { Frame, Style }
import ./app { App }
import ./cell
import ./grid { Spot }
import ./hill { Hill }
import ./layout { Patch }
import ./paint { Paint }
import ./picture/cell_colors { lit_paint, space_paint, unlit, water_paint }
import ./picture/colorless
import ./picture/crack_lines
import ./picture/dripstone_symbols { symbol_in }
import ./picture/scene { has_half_block, has_raindrop, is_lit, is_marked, is_stone, shows_water }
import ./picture/stream_labels

data Tile { glyph: Char, ink: Paint, paper: Paint }

// The picture is stretched to fill the frame, which needn't be the one that the hill was made for.
pub fn draw(edit frame: Frame, game: App, palette: ColorSupport) {
  cells = game.world.land.cells
  sinks = game.world.land.sinks.map(sink => sink.x)
  fit = layout.of((cells.columns, cells.rows), (frame.columns, frame.rows), kept: sinks)
  is_enlarged = fit.is_enlarged()
  columns = List.filled_by(frame.columns, column => fit.locate_column(column))
  for row in 0..frame.rows {
    (upper, lower) = (fit.down.locate(2 * row), fit.down.locate(2 * row + 1))
    for column, across in columns {
      (top, bottom) = (layout.patch(across, upper), layout.patch(across, lower))
      shown = character_at(game, top, bottom, is_enlarged, palette)
      frame.put(column, row, "{shown.glyph}", shown.style)
    }
  }

  if game.mode is :growing { stream_labels.draw(edit frame, game, fit, palette) }
}

spec fn is_bedrock_or_rubble(land: Hill, spot: Spot) -> Bool {
  land.cell(spot).kind is :rock | :crack | :rubble
}

spec fn is_full_of_dripstone(land: Hill, spot: Spot) -> Bool {
  land.cell(spot).kind is :stalactite | :stalagmite and not cell.is_open_space(land.cell(spot))
}

data Character { glyph: Char, style: Style = Style {} }

fn character_at(
  game: App,
  top: Patch,
  bottom: Patch,
  is_enlarged: Bool,
  palette: ColorSupport,
) -> Character {
  // Without color, a block always means stone.
  claim if not paint.has_color(palette) and result.glyph is '▀' | '▄' | '█' {
    is_bedrock_or_rubble(game.world.land, top.spot)
      or is_bedrock_or_rubble(game.world.land, bottom.spot)
  }

  // Without color, only a mark hides a cell that dripstone fills.
  spec pair = [top.spot, bottom.spot]
  claim if not paint.has_color(palette)
      and pair.any(spot => is_full_of_dripstone(game.world.land, spot))
      and not pair.any(spot => is_marked(game, spot)) {
    result.glyph is '▼' | '▲' | '║' | '╥' | '╨' | '▽' | '△'
  }

  if paint.has_color(palette) {
    tile = tile_at(game, top, bottom, is_enlarged, palette)
    Character { glyph: tile.glyph, style: paint.style(tile.ink, tile.paper, palette) }
  } else {
    Character { glyph: colorless.glyph_at(game, top, bottom, is_enlarged) }
  }
}

fn tile_at(game: App, top: Patch, bottom: Patch, is_enlarged: Bool, palette: ColorSupport) -> Tile {
  land = game.world.land
  (upper, lower) = (lit_paint(game, top.spot), lit_paint(game, bottom.spot))

  // Nothing else is drawn in a mark's color.
  match (is_marked(game, top.spot), is_marked(game, bottom.spot)) {
    (true, true) => return Tile { glyph: 'X', ink: paint.darkness, paper: paint.mark }
    (true, false) => return Tile { glyph: '▀', ink: paint.mark, paper: lower }
    (false, true) => return Tile { glyph: '▄', ink: paint.mark, paper: upper }
    (false, false) => {}
  }

  match (is_stone(land, top.spot), is_stone(land, bottom.spot)) {
    (true, true) => if crack_lines.line_in(land, top, bottom, is_enlarged) is some(line) {
      cracked_tile(game, line, upper, lower)
    } else {
      is_split = has_half_block(game, top.spot, bottom.spot, is_enlarged)
        or needs_both_paints(upper, lower, is_enlarged, palette)
      Tile { glyph: if is_split { '▀' } else { '█' }, ink: upper, paper: lower }
    }
    (true, false) => Tile { glyph: '▀', ink: upper, paper: lower }
    (false, true) => Tile { glyph: '▄', ink: lower, paper: upper }
    (false, false) => space_tile(game, top.spot, bottom.spot, upper, lower)
  }
}

// Two cells of air, water or dripstone.
fn space_tile(game: App, top: Spot, bottom: Spot, upper: Paint, lower: Paint) -> Tile {
  match (is_lit(game, top), is_lit(game, bottom)) {
    (true, true) => {
      glyph = symbol_in(game.world.land, top, bottom)?.in_color else '·'
      return Tile { glyph, ink: paint.rubble, paper: lower }
    }
    (true, false) | (false, true) => return Tile { glyph: '▀', ink: upper, paper: lower }
    (false, false) => {}
  }

  if symbol_in(game.world.land, top, bottom) is some(symbol) {
    behind = space_paint(game, bottom)
    is_in_gorge = game.findings.gorge.has(top) or game.findings.gorge.has(bottom)
    return Tile {
      glyph: symbol.in_color,
      ink: paint.calcite,
      paper: if is_in_gorge { unlit(game, behind) } else { behind },
    }
  }

  match (shows_water(game.world, top), shows_water(game.world, bottom)) {
    (true, true) => Tile { glyph: '≈', ink: upper.toward(paint.foam, 0.15), paper: lower }
    (true, false) => Tile { glyph: '▀', ink: upper, paper: lower }
    (false, true) => Tile { glyph: '▄', ink: lower, paper: upper }
    _ if has_raindrop(game, top, bottom) => Tile { glyph: '╎', ink: paint.raindrop, paper: lower }
    else => Tile { glyph: ' ', ink: upper, paper: lower }
  }
}

// Whether the upper paint can't stand for both halves of a character of stone.
fn needs_both_paints(upper: Paint, lower: Paint, is_enlarged: Bool, palette: ColorSupport) -> Bool {
  // Each enlarged cell keeps to its own block.
  if is_enlarged { return upper != lower }

  // With few colors, no cell is shown in the shades of another stuff.
  paint.has_few_colors(palette) and upper.stuff != lower.stuff
}

fn cracked_tile(game: App, line: crack_lines.Line, upper: Paint, lower: Paint) -> Tile {
  is_wet = shows_water(game.world, line.crack)

  // With few colors, rubble behind a line is still rubble, and bedrock under grass is still gray.
  stuff = if upper.stuff is :rubble { upper.stuff } else { lower.stuff }
  Tile {
    glyph: line.glyph,
    ink: if is_wet { water_paint(game, line.crack) } else { paint.dry_crack },
    paper: Paint { ..upper.toward(lower, 0.5), stuff },
  }
}
