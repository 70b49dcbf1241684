// Draws the cross-section. Each half of a character shows a cell. Those are neighbors, one above
// the other, or in a stretched picture they may be the same cell.
import colors { ColorSupport }
import extra/tui { Frame, Style }
import ./app { App }
import ./cell
import ./grid { Spot }
import ./hill { Hill }
import ./layout { Patch }
import ./paint
import ./picture/colored
import ./picture/colorless
import ./picture/scene { is_marked }
import ./picture/stream_labels

// The picture is stretched to fill the frame, which needn't be the one that the hill was made for.
pub fn draw(edit frame: Frame, game: App, palette: ColorSupport) {
  cells = game.world.land.cells
  sinks = game.world.land.sinks.map(sink => sink.x)
  fit = layout.of((cells.columns, cells.rows), (frame.columns, frame.rows), kept: sinks)
  is_enlarged = fit.is_enlarged()
  columns = List.filled_by(frame.columns, column => fit.locate_column(column))
  for row in 0..frame.rows {
    (upper, lower) = (fit.down.locate(2 * row), fit.down.locate(2 * row + 1))
    for column, across in columns {
      (top, bottom) = (layout.patch(across, upper), layout.patch(across, lower))
      shown = character_at(game, top, bottom, is_enlarged, palette)
      frame.put(column, row, "{shown.glyph}", shown.style)
    }
  }

  if game.mode is :growing { stream_labels.draw(edit frame, game, fit, palette) }
}

spec fn is_bedrock_or_rubble(land: Hill, spot: Spot) -> Bool {
  land.cell(spot).kind is :rock | :crack | :rubble
}

spec fn is_full_of_dripstone(land: Hill, spot: Spot) -> Bool {
  land.cell(spot).kind is :stalactite | :stalagmite and not cell.is_open_space(land.cell(spot))
}

data Character { glyph: Char, style: Style = Style {} }

fn character_at(
  game: App,
  top: Patch,
  bottom: Patch,
  is_enlarged: Bool,
  palette: ColorSupport,
) -> Character {
  // Without color, a block always means stone.
  claim if not paint.has_color(palette) and result.glyph is '▀' | '▄' | '█' {
    is_bedrock_or_rubble(game.world.land, top.spot)
      or is_bedrock_or_rubble(game.world.land, bottom.spot)
  }

  // Without color, only a mark hides a cell that dripstone fills.
  spec pair = [top.spot, bottom.spot]
  claim if not paint.has_color(palette)
      and pair.any(spot => is_full_of_dripstone(game.world.land, spot))
      and not pair.any(spot => is_marked(game, spot)) {
    result.glyph is '▼' | '▲' | '║' | '╥' | '╨' | '▽' | '△'
  }

  if paint.has_color(palette) {
    tile = colored.tile_at(game, top, bottom, is_enlarged, palette)
    Character { glyph: tile.glyph, style: paint.style(tile.ink, tile.paper, palette) }
  } else {
    Character { glyph: colorless.glyph_at(game, top, bottom, is_enlarged) }
  }
}
