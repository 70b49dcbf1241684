import ../reading
import ../sketch { at }
import ./samples { Columns, Rows, drawn, jumbled_game, letters_of, plain_blocks, surveyed_jumble }

// The character that shows this cell and the one below it, at the hill's own size.
pub fn own_glyph(game: App, top: Spot) -> Char {
  glyph_at(game, Patch { spot: top }, Patch { spot: top.below() }, is_enlarged: false)
}

// Each character that's drawn without color in hills of any shape, with the letters of any stone,
// water and light in it. It looks while they grow, as the light spreads, and once all is lit.
fn colorless_characters() -> Set<(Char, Text)> {
  var seen = Set<(Char, Text)>()
  for seed in 0..150 {
    var game = jumbled_game(seed)
    add_characters(game, edit seen)
    game.start_survey()
    for ticks in [1, 20] {
      for _ in 0..ticks { game.tick() }
      add_characters(game, edit seen)
    }
  }

  seen
}

fn add_characters(game: App, edit seen: Set<(Char, Text)>) {
  for top in game.world.land.cells.spots().filter(spot => spot.y % 2 == 0) {
    letters = letters_of(game, [top, top.below()])
    contents = ["#", "~", "L"].filter(letter => letters.contains(letter)).join("")
    seen.add((own_glyph(game, top), contents))
  }
}

test "without color, a block is stone, light can be seen, and nothing else looks like water" {
  seen = colorless_characters()

  // Two cells can hold any of these, short of all three.
  expect Set.of(seen.map(((_, contents)) => contents)).size == 7
  for (glyph, contents) in seen {
    expect if glyph is '▀' | '▄' | '█' { contents.contains("#") }
    expect if contents.contains("L") { glyph != ' ' }
    for (other_glyph, other) in seen {
      expect if contents.contains("~") and other_glyph == glyph { other == contents }
    }
  }
}

test "without color, a cell that dripstone fills looks like nothing else, at any size" (
  seed: u16,
  columns: Columns,
  rows: Rows,
  is_stretched: Bool,
) {
  game = surveyed_jumble(seed)
  land = game.world.land
  size = if is_stretched { (columns, rows) } else { (14, 6) }
  blocks = plain_blocks(land, size.0, size.1)
  glyphs = reading.glyphs(drawn(game, size, :no_color), 0, size.1)
  for place in glyphs.spots() {
    pair = [0, 1].map(half => land.cell(blocks.at(at(place.x, 2 * place.y + half))))
    is_dripstone_shape = glyphs.at(place) is '▼' | '▲' | '║' | '╥' | '╨' | '▽' | '△'
    expect if pair.any(part => part.is_filled()) { is_dripstone_shape }
    expect if is_dripstone_shape { pair.any(part => part.is_dripstone()) }
  }
}
