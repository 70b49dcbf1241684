// A character of the picture on a terminal with colors.
import colors { ColorSupport }
import ../app { App }
import ../grid { Spot }
import ../layout { Patch }
import ../paint { Paint }
import ./cell_colors { lit_paint, space_paint, unlit, water_paint }
import ./crack_lines
import ./dripstone_symbols { symbol_in }
import ./scene { has_half_block, has_raindrop, is_lit, is_marked, is_stone, shows_water }

pub data Tile { glyph: Char, ink: Paint, paper: Paint }

pub fn tile_at(
  game: App,
  top: Patch,
  bottom: Patch,
  is_enlarged: Bool,
  palette: ColorSupport,
) -> Tile {
  land = game.world.land
  (upper, lower) = (lit_paint(game, top.spot), lit_paint(game, bottom.spot))

  // Nothing else is drawn in a mark's color.
  match (is_marked(game, top.spot), is_marked(game, bottom.spot)) {
    (true, true) => return Tile { glyph: 'X', ink: paint.darkness, paper: paint.mark }
    (true, false) => return Tile { glyph: '▀', ink: paint.mark, paper: lower }
    (false, true) => return Tile { glyph: '▄', ink: paint.mark, paper: upper }
    (false, false) => {}
  }

  match (is_stone(land, top.spot), is_stone(land, bottom.spot)) {
    (true, true) => if crack_lines.line_in(land, top, bottom, is_enlarged) is some(line) {
      cracked_tile(game, line, upper, lower)
    } else {
      is_split = has_half_block(game, top.spot, bottom.spot, is_enlarged)
        or needs_both_paints(upper, lower, is_enlarged, palette)
      Tile { glyph: if is_split { '▀' } else { '█' }, ink: upper, paper: lower }
    }
    (true, false) => Tile { glyph: '▀', ink: upper, paper: lower }
    (false, true) => Tile { glyph: '▄', ink: lower, paper: upper }
    (false, false) => space_tile(game, top.spot, bottom.spot, upper, lower)
  }
}

// Whether the upper paint can't stand for both halves of a character of stone.
fn needs_both_paints(upper: Paint, lower: Paint, is_enlarged: Bool, palette: ColorSupport) -> Bool {
  // Each enlarged cell keeps to its own block.
  if is_enlarged { return upper != lower }

  // With few colors, no cell is shown in the shades of another stuff.
  paint.has_few_colors(palette) and upper.stuff != lower.stuff
}

fn cracked_tile(game: App, line: crack_lines.Line, upper: Paint, lower: Paint) -> Tile {
  is_wet = shows_water(game.world, line.crack)

  // With few colors, rubble behind a line is still rubble, and bedrock under grass is still gray.
  stuff = if upper.stuff is :rubble { upper.stuff } else { lower.stuff }
  Tile {
    glyph: line.glyph,
    ink: if is_wet { water_paint(game, line.crack) } else { paint.dry_crack },
    paper: Paint { ..upper.toward(lower, 0.5), stuff },
  }
}

// Two cells of air, water or dripstone.
fn space_tile(game: App, top: Spot, bottom: Spot, upper: Paint, lower: Paint) -> Tile {
  match (is_lit(game, top), is_lit(game, bottom)) {
    (true, true) => {
      glyph = symbol_in(game.world.land, top, bottom)?.in_color else '·'
      return Tile { glyph, ink: paint.rubble, paper: lower }
    }
    (true, false) | (false, true) => return Tile { glyph: '▀', ink: upper, paper: lower }
    (false, false) => {}
  }

  if symbol_in(game.world.land, top, bottom) is some(symbol) {
    behind = space_paint(game, bottom)
    is_in_gorge = game.findings.gorge.has(top) or game.findings.gorge.has(bottom)
    return Tile {
      glyph: symbol.in_color,
      ink: paint.calcite,
      paper: if is_in_gorge { unlit(game, behind) } else { behind },
    }
  }

  match (shows_water(game.world, top), shows_water(game.world, bottom)) {
    (true, true) => Tile { glyph: '≈', ink: upper.toward(paint.foam, 0.15), paper: lower }
    (true, false) => Tile { glyph: '▀', ink: upper, paper: lower }
    (false, true) => Tile { glyph: '▄', ink: lower, paper: upper }
    _ if has_raindrop(game, top, bottom) => Tile { glyph: '╎', ink: paint.raindrop, paper: lower }
    else => Tile { glyph: ' ', ink: upper, paper: lower }
  }
}
