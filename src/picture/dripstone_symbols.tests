import colors { ColorSupport }
import ../reading
import ../sketch { at, hill_of }
import ./samples { drawn, game_in }

test "stalactites point down, and stalagmites up" {
  (filling, glyph) = each(
    (Cell { kind: :stalactite, stone: 100_000 }, '▾'),
    (Cell { kind: :stalagmite, stone: 100_000 }, '▴'),
    (Cell { kind: :stalactite, stone: 900_000 }, '▼'),
    (Cell { kind: :stalagmite, stone: 900_000 }, '▲'),
  )
  var land = hill_of(".#\n.~")
  land.cells.at(at(0, 0)) = filling
  expect symbol_in(land, at(0, 0), at(0, 1))?.in_color == glyph
}

test "a stretched stain stays unseen, a dripstone keeps its size, and a pillar stays one" {
  (upper, lower, symbols) = each(
    (60_000, 0, ["  ", "  "]),
    (400_000, 0, ["▾▾", "  "]),
    (cell.most_dripstone, 0, ["▼▼", "  "]),
    (cell.most_dripstone, 200_000, ["▼▼", "▴▴"]),
    (cell.most_dripstone, cell.most_dripstone, ["┃┃", "┃┃"]),
  )
  var land = hill_of("     \n###1#\n#.#1#\n#.#1#\n###1#\n###1~")
  land.cells.at(at(1, 2)) = Cell { kind: :stalactite, stone: upper }
  land.cells.at(at(1, 3)) = Cell { kind: :stalagmite, stone: lower }
  game = game_in(land, at(3, 1), :drought)
  (palette, pillar_shape) = each((ColorSupport.true_color, "┃"), (:no_color, "║"))
  glyphs = reading.glyphs(drawn(game, (10, 6), palette), 0, 6)
  for row, wanted in symbols {
    shown = "{glyphs.at(at(2, 2 + row))}{glyphs.at(at(3, 2 + row))}"
    expect shown == wanted.replace("┃", pillar_shape)
  }
}
