import ../reading
import ../sketch { at }
import ./samples { drawn, plain_blocks }

test "each stream's arrow is just above its sink" {
  game = App.new(1, 80, 21)
  frame = drawn(game, (80, 21), :true_color)
  sink = game.world.sink_of(each(0..3))
  expect frame.text().lines()[sink.y / 2 - 1].char_list()[sink.x] == '▼'
}

test "a stream's arrow is just above the line of its crack, however large the picture" (
  seed: u8,
  extra_columns: u8,
  extra_rows: u8,
) {
  game = App.new(seed, 40, 14)
  (columns, rows) = (40 + Int(extra_columns), 14 + Int(extra_rows) / 4)
  glyphs = reading.glyphs(drawn(game, (columns, rows), :true_color), 0, rows)
  blocks = plain_blocks(game.world.land, columns, rows)
  arrows = glyphs.spots().filter(spot => glyphs.at(spot) == '▼').sorted_by(arrow => arrow.x)
  expect arrows.size == 3
  for stream, arrow in arrows {
    expect [2, 3].any(
      half => blocks.at(at(arrow.x, 2 * arrow.y + half)) == game.world.sink_of(stream)
    )

    // The line doesn't show in a character that's half sky.
    mouth = at(arrow.x, arrow.y + if glyphs.at(arrow.below()) == '▄' { 2 } else { 1 })
    expect reading.arms(glyphs.at(mouth)).has((0, -1))
  }
}

test "with 16 or 256 colors, each stream's arrow and number stand out" (
  seed: u8,
  rain: cave.Rain,
  has_256: Bool,
) {
  palette: ColorSupport = if has_256 { :ansi256 } else { :ansi16 }
  var game = App.new(seed, 60, 14)
  app.choose_rain(edit game, rain)
  frame = reading.on_terminal(drawn(game, (60, 14), palette), palette)
  styles = ["▼", "1", "2", "3"].flat_map(glyph => reading.styles_of(frame, glyph))
  expect styles.size == 6 and styles.all(reading.stands_out)
}

test "down to half its width, any hill shows the whole column under any stream's arrow" (
  seed: u16,
  extra_columns: u8,
  left_out: u8,
  choice: u8,
) {
  width = 40 + Int(extra_columns) / 2
  columns = width - Int(left_out) % (width / 2 + 1)
  var game = App.new(seed, width, 14)
  sink = Int(choice) % game.world.land.sinks.size
  game.move_selected(sink - game.world.streams[0])
  top = game.world.sink_of(0)
  whole = reading.glyphs(drawn(game, (width, 14), :true_color), 0, 14)
  narrow = reading.glyphs(drawn(game, (columns, 14), :true_color), 0, 14)
  label = narrow.spots().first_where(spot => narrow.at(spot) == '◂') else panic("it has a label")
  for row in top.y / 2 - 1..14 {
    expect narrow.at(at(label.x + 1, row)) == whole.at(at(top.x, row))
  }
}
