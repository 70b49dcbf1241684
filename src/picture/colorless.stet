// A character of the picture on a terminal without colors, where its shape has to say everything.
import ../app { App }
import ../grid { Spot }
import ../layout { Patch }
import ./crack_lines
import ./dripstone_symbols { symbol_in }
import ./scene { has_half_block, has_raindrop, is_lit, is_marked, is_stone, shows_water }

// What half a character shows. A `filled` cell is full of dripstone.
type Half = mark | stone | filled | light | water | air

fn half_at(game: App, spot: Spot) -> Half {
  land = game.world.land
  if is_marked(game, spot) { return :mark }
  if is_stone(land, spot) { return :stone }
  if land.cell(spot).is_filled() { return :filled }
  if is_lit(game, spot) { return :light }
  if shows_water(game.world, spot) { :water } else { :air }
}

pub fn glyph_at(game: App, top: Patch, bottom: Patch, is_enlarged: Bool) -> Char {
  match (half_at(game, top.spot), half_at(game, bottom.spot)) {
    (:mark, :mark) => 'X'
    (:mark, _) => '*'
    (_, :mark) => 'x'

    (:stone, :stone) => stone_glyph(game, top, bottom, is_enlarged)
    (:stone, :filled) => '╥'
    (:filled, :stone) => '╨'
    (:stone, :water) => '≂'
    (:water, :stone) => '≃'
    (:stone, _) => '▀'
    (_, :stone) => '▄'

    (:water, :water) => '≈'
    (:filled, :water) => '▽'
    (:water, :filled) => '△'
    (:water, :light) | (:light, :water) => ';'
    (:water, :air) | (:air, :water) => '~'

    (:light, :light) => dripstone_glyph(game, top, bottom) else '·'
    (:light, :air) => dripstone_glyph(game, top, bottom) else '˙'
    (:air, :light) => dripstone_glyph(game, top, bottom) else '.'
    else => dripstone_glyph(game, top, bottom) else air_glyph(game, top, bottom)
  }
}

fn stone_glyph(game: App, top: Patch, bottom: Patch, is_enlarged: Bool) -> Char {
  if crack_lines.line_in(game.world.land, top, bottom, is_enlarged) is some(line) {
    return line.glyph
  }

  if has_half_block(game, top.spot, bottom.spot, is_enlarged) { '▀' } else { '█' }
}

fn dripstone_glyph(game: App, top: Patch, bottom: Patch) -> Char? {
  symbol_in(game.world.land, top.spot, bottom.spot)?.colorless
}

fn air_glyph(game: App, top: Patch, bottom: Patch) -> Char {
  if has_raindrop(game, top.spot, bottom.spot) { '╎' } else { ' ' }
}
