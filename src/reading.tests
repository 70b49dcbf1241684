// Reads a picture back from the screen, for tests.
import extra/tui { Color, Frame }
import ./grid { Grid, Spot }
import ./sketch { at, sides }

// These take the rows from `first` on, and give a value for each character or each half of one.
pub fn glyphs(frame: Frame, first: Size, rows: Size) -> Grid<Char> {
  lines = frame.text().lines().map(line => line.char_list())
  grid.filled_by(frame.columns, rows, spot => lines.get(first + spot.y)?.get(spot.x) else ' ')
}

// A half has the color of the ink if a block covers it, and otherwise that of the paper.
pub fn colors(frame: Frame, first: Size, rows: Size) -> Grid<Color> {
  var halves = grid.filled(frame.columns, 2 * rows, Color.usual)
  for row, runs in frame.runs()[first..first + rows] {
    var x = 0
    for run in runs {
      (ink, paper) = (run.style.color, run.style.background)
      for glyph in run.text.chars {
        halves.at(at(x, 2 * row)) = if glyph is '▀' | '█' { ink } else { paper }
        halves.at(at(x, 2 * row + 1)) = if glyph is '▄' | '█' { ink } else { paper }
        x += 1
      }
    }
  }

  halves
}

// How many pieces there are of this color, where a piece is joined by its sides.
pub fn pieces(halves: Grid<Color>, color: Color) -> Int {
  var left = Set.of(halves.spots().filter(spot => halves.at(spot) == color)), count = 0
  for start in halves.spots().filter(spot => halves.at(spot) == color) {
    count += Int(left.has(start))
    var edge: List<Spot> = [start]
    while edge.pop() is some(spot) {
      if left.has(spot) { edge.extend(sides(spot)) }
      _ = left.swap_remove(spot)
    }
  }

  count
}

// The numbers in some text, as they're written. One that runs into … keeps that, since a reader
// can't tell whether it's whole.
pub fn numbers(text: Str) -> List<Text> {
  var spaced = ""
  for glyph in text.chars {
    spaced.push_char(if glyph is '0'..='9' | ',' | '…' { glyph } else { ' ' })
  }

  spaced.words().filter(word => word[0].is_digit()).map(word => copy word.trim_suffix(","))
}
