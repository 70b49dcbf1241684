// Reads a picture back from the screen, for tests.
import colors as color_space { ColorSupport, srgb_to_linear }
import extra/tui { Color, Frame }
import ./grid { Grid, Spot }
import ./sketch { at, sides }

// These take the rows from `first` on, and give a value for each character or each half of one.
pub fn glyphs(frame: Frame, first: Size, rows: Size) -> Grid<Char> {
  lines = frame.text().lines().map(line => line.char_list())
  grid.filled_by(frame.columns, rows, spot => lines.get(first + spot.y)?.get(spot.x) else ' ')
}

// A half has the color of the ink if a block covers it, and otherwise that of the paper.
pub fn colors(frame: Frame, first: Size, rows: Size) -> Grid<Color> {
  var halves = grid.filled(frame.columns, 2 * rows, Color.usual)
  for row, runs in frame.runs()[first..first + rows] {
    var x = 0
    for run in runs {
      (ink, paper) = (run.style.color, run.style.background)
      for glyph in run.text.chars {
        halves.at(at(x, 2 * row)) = if glyph is '▀' | '█' { ink } else { paper }
        halves.at(at(x, 2 * row + 1)) = if glyph is '▄' | '█' { ink } else { paper }
        x += 1
      }
    }
  }

  halves
}

// How many pieces there are of this color, where a piece is joined by its sides.
pub fn pieces(halves: Grid<Color>, color: Color) -> Int {
  var left = Set.of(halves.spots().filter(spot => halves.at(spot) == color)), count = 0
  for start in halves.spots().filter(spot => halves.at(spot) == color) {
    count += Int(left.has(start))
    var edge: List<Spot> = [start]
    while edge.pop() is some(spot) {
      if left.has(spot) { edge.extend(sides(spot)) }
      _ = left.swap_remove(spot)
    }
  }

  count
}

// The sides by which a character's line leaves it, as the glyph looks.
pub fn arms(glyph: Char) -> List<(Int, Int)> {
  [
    ("╵│╯┤╰├┴┼╹┃┛┫┗┣┻╋", (0, -1)),
    ("╷│╮┤╭├┬┼╻┃┓┫┏┣┳╋", (0, 1)),
    ("╴╯╮┤─┴┬┼╸┛┓┫━┻┳╋", (-1, 0)),
    ("╶╰╭├─┴┬┼╺┗┏┣━┻┳╋", (1, 0)),
  ].filter_map(((glyphs, side)) => if glyphs.contains("{glyph}") { side } else { none })
}

pub fn is_line(glyph: Char) -> Bool { glyph is '·' | '•' or not arms(glyph).is_empty() }

// The numbers in some text, as they're written. One that runs into … keeps that, since a reader
// can't tell whether it's whole.
pub fn numbers(text: Str) -> List<Text> {
  var spaced = ""
  for glyph in text.chars {
    spaced.push_char(if glyph is '0'..='9' | ',' | '…' { glyph } else { ' ' })
  }

  spaced.words().filter(word => word[0].is_digit()).map(word => copy word.trim_suffix(","))
}

// What a terminal with these colors shows when it's sent this frame.
pub fn on_terminal(take frame: Frame, palette: ColorSupport) -> Frame {
  var terminal = tui.Pane.new(frame.columns, frame.rows, 0)
  var display = tui.Display.new(tui.Modes { palette })
  _ = terminal.push(display.draw(frame))
  terminal.frame(0)
}

// The style of each character that has this glyph.
pub fn styles_of(frame: Frame, glyph: Str) -> List<tui.Style> {
  frame.runs().flat_map(runs => runs.flat_map(run => List.filled(run.text.count(glyph), run.style)))
}

const first_sixteen: List<(Int, Int, Int)> = [
  (0, 0, 0),
  (205, 0, 0),
  (0, 205, 0),
  (205, 205, 0),
  (0, 0, 238),
  (205, 0, 205),
  (0, 205, 205),
  (229, 229, 229),
  (127, 127, 127),
  (255, 0, 0),
  (0, 255, 0),
  (255, 255, 0),
  (92, 92, 255),
  (255, 0, 255),
  (0, 255, 255),
  (255, 255, 255),
]

// The red, green and blue that xterm gives a color.
pub fn parts(color: Color) -> (Int, Int, Int) {
  named: List<Color> = [:black, :red, :green, :yellow, :blue, :magenta, :cyan, :white]
  number = if color is :numbered(index) {
    Int(index)
  } else {
    named.find(color) else panic("{color}")
  }

  (levels, place, gray) = ([0, 95, 135, 175, 215, 255], number - 16, 8 + 10 * (number - 232))
  match number {
    0..=15 => first_sixteen[number]
    16..=231 => (levels[place / 36], levels[place / 6 % 6], levels[place % 6])
    else => (gray, gray, gray)
  }
}

pub fn is_blue(color: Color) -> Bool {
  (red, green, blue) = parts(color)
  blue >= max(red, green) + 60
}

pub fn is_gray(color: Color) -> Bool {
  (red, green, blue) = parts(color)
  red == green and green == blue
}

// They're at least two of the smaller steps apart in the cube of 256 colors.
pub fn are_plainly_different(first: Color, second: Color) -> Bool {
  (a, b) = (parts(first), parts(second))
  (a.0 - b.0).pow(2) + (a.1 - b.1).pow(2) + (a.2 - b.2).pow(2) >= 80 * 80
}

// Whether its ink and paper have the contrast of 3 that WCAG asks of a symbol.
pub fn stands_out(style: tui.Style) -> Bool {
  (ink, paper) = (luminance(style.color) + 0.05, luminance(style.background) + 0.05)
  ink >= 3.0 * paper or paper >= 3.0 * ink
}

fn luminance(color: Color) -> F64 {
  (red, green, blue) = parts(color)
  light = [red, green, blue].map(part => srgb_to_linear(F64(part) / 255.0))
  0.2126 * light[0] + 0.7152 * light[1] + 0.0722 * light[2]
}
