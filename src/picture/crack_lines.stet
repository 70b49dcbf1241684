// Draws the cracks in a character of stone as a line, toward each side that water could leave by.
import ../cell
import ../grid { Spot }
import ../hill { Hill }
import ../layout { Patch }

// `crack` is the wider of the character's cracks.
pub data Line { glyph: Char, crack: Spot }

// A crack this wide is drawn with a heavy line.
const heavy_width = cell.metre / 10

// It's none if no crack shows in this character, or if rubble hides it.
pub fn line_in(land: Hill, top: Patch, bottom: Patch, is_enlarged: Bool) -> Line? {
  top_width = shown_width(land, top, is_enlarged)
  bottom_width = shown_width(land, bottom, is_enlarged)
  (wider, width) = if top_width > bottom_width { (top, top_width) } else { (bottom, bottom_width) }
  if width == 0 or land.cell(wider.spot).kind is :rubble { return none }

  up = leaves(land, top, 0, -1, is_enlarged)
  down = leaves(land, bottom, 0, 1, is_enlarged)
  left = leaves(land, top, -1, 0, is_enlarged) or leaves(land, bottom, -1, 0, is_enlarged)
  right = leaves(land, top, 1, 0, is_enlarged) or leaves(land, bottom, 1, 0, is_enlarged)
  lines = if width >= heavy_width { heavy_lines } else { light_lines }
  Line { glyph: lines[Int(up) + 2 * Int(down) + 4 * Int(left) + 8 * Int(right)], crack: wider.spot }
}

// Away from its line, a crack's block is solid. So is enlarged rubble, which would otherwise hide
// the line of a crack that shares its character.
fn shown_width(land: Hill, patch: Patch, is_enlarged: Bool) -> cell.Stone {
  is_shown = if land.cell(patch.spot).kind is :crack {
    is_on_line(land, patch)
  } else {
    not is_enlarged
  }

  if is_shown { land.width(patch.spot) } else { 0 }
}

// A crack's line runs straight from the middle of its block toward each cell that it's linked to.
// Blocks that are side by side have their middles in line, so the lines meet.
fn is_on_line(land: Hill, patch: Patch) -> Bool {
  (patch.right == 0 or patch.down == 0)
    and is_linked(land, patch.spot, patch.right.sign(), patch.down.sign())
}

fn leaves(land: Hill, patch: Patch, right: Int, down: Int, is_enlarged: Bool) -> Bool {
  next = Patch { ..patch, right: patch.right + right, down: patch.down + down }
  shown_width(land, patch, is_enlarged) > 0 and is_on_line(land, next)
}

fn is_linked(land: Hill, spot: Spot, right: Int, down: Int) -> Bool {
  land.width(spot) > 0 and land.cell(spot.moved(right, down)).width() > 0
}

// These are in order of their sides, where up is 1, down is 2, left is 4 and right is 8.
const light_lines: List<Char> = "·╵╷│╴╯╮┤╶╰╭├─┴┬┼".char_list()
const heavy_lines: List<Char> = "•╹╻┃╸┛┓┫╺┗┏┣━┻┳╋".char_list()
