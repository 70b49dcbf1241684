// Draws the cross-section. Each character shows two cells, one above the other.
import extra/tui { Frame, Style }
import ./cell
import ./grid { Spot }
import ./hill { Hill }
import ./paint { Paint }

data Tile { glyph: Char, ink: Paint, paper: Paint }

// A crack this wide is drawn with a heavy line.
const heavy_width = cell.metre / 8

// The picture is stretched to fill the frame, in case the window has changed since the hill was
// made.
pub fn draw(edit frame: Frame, land: Hill) {
  for row in 0..frame.rows {
    y = 2 * (row * (land.cells.rows / 2) / frame.rows)
    for column in 0..frame.columns {
      tile = tile_at(land, Spot { x: column * land.cells.columns / frame.columns, y })
      style = Style { color: tile.ink.color(), background: tile.paper.color() }
      frame.put(column, row, "{tile.glyph}", style)
    }
  }
}

// The stone is always the ink, so that the picture can be read on a terminal without colors.
fn tile_at(land: Hill, top: Spot) -> Tile {
  (upper, lower) = (paint_at(land, top), paint_at(land, top.below()))
  match (is_stone(land, top), is_stone(land, top.below())) {
    (true, true) => stone_tile(land, top, upper.toward(lower, 0.5))
    (true, false) => Tile { glyph: '▀', ink: upper, paper: lower }
    (false, true) => Tile { glyph: '▄', ink: lower, paper: upper }
    (false, false) => Tile { glyph: ' ', ink: upper, paper: lower }
  }
}

fn is_stone(land: Hill, spot: Spot) -> Bool { land.cell(spot).kind is :rock | :crack }

fn paint_at(land: Hill, spot: Spot) -> Paint {
  match land.cell(spot).kind {
    :outdoors => paint.high_sky.toward(paint.low_sky, F64(spot.y) / F64(land.cells.rows))
    :rock | :crack => stone_paint(land, spot)
    :hollow => paint.darkness
  }
}

fn stone_paint(land: Hill, spot: Spot) -> Paint {
  if land.cell(spot.above()).kind is :outdoors and spot.x < land.cliff[0] { return paint.grass }
  paint.hard_rock.toward(paint.soft_rock, land.softness.at(spot) - 0.45)
}

// Draws the cracks in two cells of stone as lines, toward each side that water could leave by.
fn stone_tile(land: Hill, top: Spot, stone: Paint) -> Tile {
  bottom = top.below()
  widest = max(land.width(top), land.width(bottom))
  if widest == 0 { return Tile { glyph: '█', ink: stone, paper: stone } }

  up = link(land, top, 0, -1)
  down = link(land, bottom, 0, 1)
  left = max(link(land, top, -1, 0), link(land, bottom, -1, 0))
  right = max(link(land, top, 1, 0), link(land, bottom, 1, 0))
  lines = if widest >= heavy_width { heavy_lines } else { light_lines }
  sides = Int(up > 0) + 2 * Int(down > 0) + 4 * Int(left > 0) + 8 * Int(right > 0)
  Tile { glyph: lines[sides], ink: paint.dry_crack, paper: stone }
}

// The width of the way from a spot to its neighbor.
fn link(land: Hill, spot: Spot, right: Int, down: Int) -> Int {
  min(land.width(spot), land.cell(spot.moved(right, down)).width())
}

// These are in order of their sides, where up is 1, down is 2, left is 4 and right is 8.
const light_lines: List<Char> = "·╵╷│╴╯╮┤╶╰╭├─┴┬┼".char_list()
const heavy_lines: List<Char> = "•╹╻┃╸┛┓┫╺┗┏┣━┻┳╋".char_list()
