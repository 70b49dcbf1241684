import extra/tui
import ../cave
import ../cell { Cell }
import ../reading
import ../sketch { at, hill_of }
import ./samples { Thing, drawn, game_in, grown_game, plain_blocks, surveyed_jumble, thing_at }

// The character that shows this cell and the one below it, at the hill's own size.
pub fn own_tile(game: App, top: Spot) -> Tile {
  tile_at(
    game,
    Patch { spot: top },
    Patch { spot: top.below() },
    is_enlarged: false,
    palette: :true_color,
  )
}

// The picture of a pit that's 9 m deep, in a monsoon. It leaves out the floor, which has grass only
// if it was always outdoors.
fn pit_tiles(filling: Str, is_surveying: Bool) -> List<Tile> {
  (sky, floor) = (" ".repeat(filling.size), "#".repeat(filling.size))
  land = hill_of("{sky}    \n" + "#{filling}#1#\n".repeat(9) + "{floor}##1~")
  var game = game_in(land, at(filling.size + 2, 1), :monsoon)
  if is_surveying {
    game.start_survey()
    for _ in 0..10 { game.tick() }
  }

  land.cells.spots().filter(top => top.y % 2 == 0 and top.y < 10).map(top => own_tile(game, top))
}

test "a gorge is drawn just as the outdoors is, with its rain, and a shaft isn't" {
  (width, is_gorge) = each((30, true), (7, true), (6, false))
  is_surveying = each(false, true)
  pit = pit_tiles(".".repeat(width), is_surveying)
  expect (pit == pit_tiles(" ".repeat(width), is_surveying)) == is_gorge
}

test "a gorge is still sky where it shares a character with a shaft or a stalagmite" {
  var land = hill_of(" ".repeat(11) + "\n" + "#.......#1#\n".repeat(2) + "#.##.#.##1#\n#########1~")
  land.cells.at(at(4, 3)) = Cell { kind: :stalagmite, stone: cell.most_dripstone }
  var game = game_in(land, at(9, 1), :drought)

  // The cell under it has the daylight that reaches a metre down any sinkhole.
  mouth = paint.darkness.mixed_with(cell_colors.sky_paint(game.world, at(1, 3)), 0.8)
  expect own_tile(game, at(each(1, 4), 2)).paper == mouth
}

test "the sky behind a stalagmite in a gorge darkens for the survey, as the rest does" {
  var land = hill_of(" ".repeat(11) + "\n" + "#.......#1#\n".repeat(3) + "#########1~")
  land.cells.at(at(4, 3)) = Cell { kind: :stalagmite, stone: cell.metre / 4 }
  var game = game_in(land, at(9, 1), :drought)
  if each(false, true) { game.start_survey() }
  [beside, behind] = [3, 4].map(x => own_tile(game, at(x, 2))) else never
  expect behind.glyph == '▴' and behind.paper == beside.paper
}

// Adds the color that a terminal gives each half character, with what's in that half.
fn add_colors(
  game: App,
  size: (Size, Size),
  palette: ColorSupport,
  edit seen: List<(Thing, tui.Color)>,
) {
  frame = reading.on_terminal(drawn(game, size, palette), palette)
  (colors, glyphs) = (reading.colors(frame, 0, size.1), reading.glyphs(frame, 0, size.1))
  blocks = plain_blocks(game.world.land, size.0, size.1)
  sink_rows = [0, 1, 2].map(stream => {
    (game.world.sink_of(stream).y * 2 * size.1).ceil_div(game.world.land.cells.rows) / 2
  })

  for half in blocks.spots() {
    // The streams' numbers and arrows cover cells, and a dripstone's symbol has one color behind
    // both of its halves.
    row = half.y / 2
    is_covered = glyphs.at(at(half.x, row)) is '▾' | '▴' | '▼' | '▲'
      or (game.mode is :growing and sink_rows.any(sink => 0 <= row - max(sink - 2, 0) < 2))
    thing = thing_at(game, blocks.at(half))
    seen.push_unique(
      (if is_covered and thing is :sky | :water { :other } else { thing }, colors.at(half))
    )
  }
}

test "with 16 or 256 colors, each thing keeps colors of its own, in every rain and at dusk" {
  set_time_limit(120s)
  palette = each(ColorSupport.ansi16, :ansi256)
  var seen = List<(Thing, tui.Color)>(), grown = grown_game()
  for seed in 0..80 {
    // These are only surveyed, since a jumble's streams may be drawn over stone.
    var game = surveyed_jumble(seed)
    for _ in 0..=seed % 4 {
      for size in [(14, 6), (17, 8)] { add_colors(game, size, palette, edit seen) }
      game.mark_next()
    }
  }

  for rain in cave.Rain.all {
    app.choose_rain(edit grown, rain)
    for size in [(40, 14), (50, 19)] {
      add_colors(grown, size, palette, edit seen)
      grown.start_survey()
      for _ in 0..30 { grown.tick() }
      add_colors(grown, size, palette, edit seen)
      grown.resume()
    }
  }

  expect Thing.all.all(thing => seen.any(((found, _)) => found == thing))
  for (thing, color) in seen {
    expect if thing is :sky { reading.is_blue(color) }
    expect if thing is :bedrock { reading.is_gray(color) }
    for (other, other_color) in seen {
      match (thing, other) {
        (:sky, :grass | :bedrock | :water) | (:water, :grass | :bedrock) =>
          expect reading.are_plainly_different(color, other_color)
        (:bedrock, :rubble | :full_dripstone) => expect color != other_color
        (:lit | :marked, _) => expect (color == other_color) == (thing == other)
        else => {}
      }
    }
  }
}
