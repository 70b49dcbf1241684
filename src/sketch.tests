// Small hills for tests, drawn as text.
import ./cell { Cell }
import ./grid { Spot }
import ./hill { Hill }

// # is rock, . is a hollow, ~ is the river, a space is outdoors, and a digit is a crack of that
// many centimetres. The valley begins at the river's first column.
pub fn hill_of(drawing: Str) -> Hill {
  lines = drawing.lines()
  (columns, rows) = (lines[0].size, lines.size)
  river_row = lines.find_where(line => line.contains("~")) else panic("it has no river")
  cliff = lines[river_row].find('~') else panic("that row has the river")
  Hill {
    cells: grid.filled_by(columns, rows, spot => cell_of(lines[spot.y][spot.x])),
    softness: grid.filled(columns, rows, 1.0),
    drips: List.filled(columns, 10_000),
    sinks: [],
    cliff: List.filled(rows, cliff),
    river_row,
  }
}

fn cell_of(symbol: u8) -> Cell {
  match symbol {
    '#' => cell.rock
    '.' => cell.hollow
    ' ' | '~' => cell.outdoors
    else => cell.crack(10_000 * Int(symbol.to_digit(10) else panic("unknown symbol")))
  }
}

pub fn at(x: Int, y: Int) -> Spot { Spot { x, y } }
