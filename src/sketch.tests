// Small hills for tests, drawn as text.
import random
import ./cell { Cell }
import ./flow { Flow }
import ./grid { Spot }
import ./hill { Hill }
import ./water { Amount }

// # is rock, . is a hollow, ~ is the river, a space is outdoors, and a digit is a crack of that
// many centimetres. The valley begins at the river's first column.
pub fn hill_of(drawing: Str) -> Hill {
  lines = drawing.lines()
  (columns, rows) = (lines[0].size, lines.size)
  river_row = lines.find_where(line => line.contains("~")) else panic("it has no river")
  cliff = lines[river_row].find('~') else panic("that row has the river")
  Hill {
    cells: grid.filled_by(columns, rows, spot => cell_of(lines[spot.y][spot.x])),
    softness: grid.filled(columns, rows, 1.0),
    drips: List.filled(columns, 10_000),
    sinks: [],
    cliff: List.filled(rows, cliff),
    river_row,
  }
}

fn cell_of(symbol: u8) -> Cell {
  match symbol {
    '#' => cell.rock
    '.' => cell.hollow
    ' ' | '~' => cell.outdoors
    else => cell.crack(10_000 * Int(symbol.to_digit(10) else panic("unknown symbol")))
  }
}

// A hill with its water drawn in, and no river. # is rock, o is outdoors, . is dry and open, and v
// is that with a dripstone. w has a brook and is just half under water, and W is just over half.
pub fn wet_hill_of(drawing: Str) -> (Hill, Flow) {
  lines = drawing.lines()
  (columns, rows) = (lines[0].size, lines.size)
  marks = grid.filled_by(columns, rows, spot => lines[spot.y][spot.x])
  land = Hill {
    cells: grid.filled_by(columns, rows, spot => match marks.at(spot) {
      'o' => cell.outdoors
      'w' | 'W' => cell.hollow
      'v' => Cell { kind: :stalactite, stone: cell.metre / 2 }
      else => cell_of(marks.at(spot))
    }),
    softness: grid.filled(columns, rows, 1.0),
    drips: List.filled(columns, 0),
    sinks: [],
    cliff: List.filled(rows, columns),
    river_row: 0,
  }

  depths = grid.filled_by(columns, rows, spot => match marks.at(spot) {
    'w' => 500_000
    'W' => 500_001
    else => 0
  })

  volumes =
    grid.filled_by<Amount>(columns, rows, spot => if marks.at(spot) == 'w' { 4000 } else { 0 })
  (land, flow.placed(depths, volumes))
}

// A small hill with cells of every kind, thrown together. It has shapes that a game takes a long
// time to make, such as sealed rooms, sumps, hanging blocks and cracks that open to the sky.
pub fn jumble(seed: Int) -> Hill {
  var rng = random.new(seed)
  var land = hill_of(" ".repeat(14) + "\n" + "#############~\n".repeat(11))
  land.river_row = rng.between(3, 11)
  openness = 0.2 + 0.8 * rng.float()
  for spot in land.cells.spots() {
    if spot.y == 0 or (spot.x == 13 and spot.y <= land.river_row) { continue }
    land.cells.at(spot) = if rng.chance(openness) { cell.hollow } else { any_stone(edit rng) }
  }

  land
}

fn any_stone(edit rng: random.Rng) -> Cell {
  stone = if rng.chance(0.3) { cell.most_dripstone } else { rng.between(1, cell.most_dripstone) }
  match rng.below(9) {
    0 => Cell { kind: :rubble, stone }
    1 => Cell { kind: :stalactite, stone }
    2 => Cell { kind: :stalagmite, stone }
    3..=5 => Cell { kind: :crack, stone }
    else => cell.rock
  }
}

// The width that water has at a spot, worked out without the game's own code.
pub fn plain_width(land: Hill, spot: Spot) -> Int {
  if not land.cells.has(spot) { return 0 }
  here = land.cells.at(spot)
  match here.kind {
    :rock => 0
    :outdoors => if spot.x < land.cliff[spot.y] { 0 } else { 1_000_000 }
    :rubble => max(1_000_000 - here.stone, 250_000)
    :crack | :hollow | :stalactite | :stalagmite => 1_000_000 - here.stone
  }
}

pub fn sides(spot: Spot) -> [Spot; 4] {
  [at(spot.x - 1, spot.y), at(spot.x + 1, spot.y), at(spot.x, spot.y - 1), at(spot.x, spot.y + 1)]
}

pub fn at(x: Int, y: Int) -> Spot { Spot { x, y } }
