// The streams' arrows and numbers, over the hill.
import colors { ColorSupport }
import extra/tui { Frame, Style }
import ../app { App }
import ../cave
import ../layout { Layout }
import ../paint
import ./cell_colors

// The selected stream is drawn last, so that it's never hidden.
pub fn draw(edit frame: Frame, game: App, fit: Layout, palette: ColorSupport) {
  for turn in 1..=cave.stream_count {
    draw_stream(edit frame, game, fit, (game.selected + turn) % cave.stream_count, palette)
  }
}

// Draws a stream as an arrow into its sink, under the numbers of all the streams that sink there.
fn draw_stream(
  edit frame: Frame,
  game: App,
  fit: Layout,
  stream: cave.Stream,
  palette: ColorSupport,
) {
  world = game.world
  sink = world.sink_of(stream)
  (column, row) = (fit.across.middle(sink.x), fit.down.start(sink.y) / 2)
  frame.put(
    column,
    row - 1,
    "▼",
    paint.style(paint.arrow, cell_colors.sky_paint(world, sink.above()), palette),
  )

  var numbers = ""
  for other, place in world.streams {
    if place == world.streams[stream] { numbers.add_int(other + 1) }
  }

  (label, ink, paper) = if stream == game.selected {
    ("◂{numbers}▸", paint.darkness, paint.chosen_label)
  } else {
    (" {numbers} ", paint.foam, paint.label)
  }

  style = Style { ..paint.style(ink, paper, palette), bold: true }
  frame.put(column - 1, max(row - 2, 0), label, style)
}
