// Makes a young hill: beds of limestone, with a crack between each bed and the next, and upright
// joints that cross them.
import random
import shading
import vectors { Vec2 }
import ./cell
import ./grid { Spot }
import ./hill { Hill }

pub const min_columns = 40
pub const max_columns = 400
pub const min_rows = 28
pub const max_rows = 200

pub type Columns = Int where min_columns <= it <= max_columns
pub type Rows = Int where min_rows <= it <= max_rows

// The rows of sky above the summit, which leave room for the streams' arrows and numbers.
const sky_rows = 5

// A wavy line across the picture, as its row in each column.
type Line = List<Int>

pub fn new_hill(seed: Int, columns: Columns, rows: Rows) -> Hill {
  claim result.sinks.size > 0

  var rng = random.new(seed)
  valley_width = 9 + columns / 16
  cliff = List.filled_by(rows, y => columns - valley_width + y * (valley_width - 6) / rows)
  ground = skyline(edit rng, columns, rows, cliff[0])
  planes = bedding_planes(edit rng, ground, rows)
  river_row = planes[0][columns - 6] + 1

  cells = grid.filled_by(columns, rows, spot => {
    is_valley = spot.y <= river_row and spot.x >= cliff[spot.y]
    if is_valley or spot.y < ground[spot.x] { cell.outdoors } else { cell.rock }
  })

  softness = softness_of_beds(edit rng, planes, columns, rows)
  drips = List.filled_by(columns, _ => if rng.chance(0.55) { rng.between(200, 1100) } else { 0 })
  var made = Hill { cells, softness, drips, sinks: [], cliff, river_row }
  for plane in planes { crack_along(edit made, edit rng, plane) }
  made.sinks = add_joints(edit made, edit rng, ground, planes[0]).map(x => Spot { x, y: ground[x] })
  for at in 1..planes.size {
    _ = add_joints(edit made, edit rng, planes[at - 1], planes[at])
  }

  // The river follows a fault, which gives every bed a way out however high the valley is.
  for y in river_row..rows { add_crack(edit made, edit rng, Spot { x: columns - 6, y }) }
  made
}

// Smooth noise from -1 to 1, whose bumps are about 1 apart.
fn noise(x: F64, y: F64) -> F64 {
  2.0 * F64(shading.noise(Vec2 { x: F32(x), y: F32(y) })) - 1.0
}

fn nearest(row: F64) -> Int { row.round().to_int() else panic("a row is a small number") }

// The height that slopes are scaled to, which keeps them gentle in a tall, narrow picture.
fn relief(columns: Int, rows: Rows) -> F64 { F64(min(rows, columns * 2 / 3)) }

// The top row of rock in each column. The hill is rounded, and slopes down to the valley's rim.
fn skyline(edit rng: random.Rng, columns: Columns, rows: Rows, rim: Int) -> Line {
  summit = 0.25 + 0.2 * rng.float()
  shape = 100.0 * rng.float()
  List.filled_by(columns, x => {
    from_summit = (F64(min(x, rim)) / F64(rim) - summit) / (1.0 - summit)
    bumps = 1.0 + noise(F64(x) / 11.0, shape)
    sky_rows + nearest(relief(columns, rows) / 6.0 * from_summit * from_summit + 1.2 * bumps)
  })
}

// The partings between the beds, from the top. They're folded alike, and dip toward the valley.
fn bedding_planes(edit rng: random.Rng, ground: Line, rows: Rows) -> List<Line> {
  fold = 100.0 * rng.float()
  (first, last) = (ground[ground.size - 1] + 5, rows - 4)
  beds = max((last - first + 3) / 7, 1)
  List.filled_by(beds + 1, plane => {
    depth = first + plane * (last - first) / beds
    List.filled_by(ground.size, x => {
      dip = relief(ground.size, rows) / 14.0 * F64(ground.size - x) / F64(ground.size)
      row = depth + nearest(1.6 * noise(F64(x) / 13.0, fold + F64(depth) / 16.0) - dip)
      max(row, ground[x] + 3)  // A plane that broke the surface would be cut in two.
    })
  })
}

// Each bed has a softness of its own, with patches that are softer or harder.
fn softness_of_beds(
  edit rng: random.Rng,
  planes: [Line],
  columns: Columns,
  rows: Rows,
) -> grid.Grid<F64> {
  beds = List.filled_by(planes.size + 1, bed => 0.85 + 0.2 * F64(bed % 2) + 0.1 * rng.float())
  patches = 100.0 * rng.float()
  grid.filled_by(columns, rows, spot => {
    bed = beds[planes.count(plane => plane[spot.x] < spot.y)]
    bed + 0.55 * noise(F64(spot.x) / 8.0, patches + F64(spot.y) / 5.0)
  })
}

// Where the line steps up or down, both rows are cracked, since water doesn't cross corners.
fn crack_along(edit made: Hill, edit rng: random.Rng, plane: Line) {
  for x, row in plane {
    before = plane[max(x - 1, 0)]
    for y in min(before, row)..=max(before, row) { add_crack(edit made, edit rng, Spot { x, y }) }
  }
}

// Adds joints that run from one line down to the next, and returns the columns where they start.
fn add_joints(edit made: Hill, edit rng: random.Rng, top: Line, bottom: Line) -> List<Int> {
  claim if old made.cliff[0] >= 10 { result.size > 0 }

  var starts = List<Int>(), start = rng.between(2, 6)
  while start < made.cliff[0] - 3 {
    starts.push(start)
    lean = if rng.chance(0.5) { 1 } else { -1 }
    var spot = Spot { x: start, y: top[start] }
    while spot.y <= bottom[spot.x] {
      add_crack(edit made, edit rng, spot)
      can_lean = (spot.x - start).abs() < 2 and spot.y > top[spot.x + lean] + 1
      if can_lean and rng.chance(0.25) {
        spot.x += lean
        add_crack(edit made, edit rng, spot)
      }

      spot.y += 1
    }

    start += rng.between(5, 9)
  }

  starts
}

fn add_crack(edit made: Hill, edit rng: random.Rng, spot: Spot) {
  if made.cells.at(spot).kind is :rock {
    made.cells.at(spot) = cell.crack(rng.between(cell.hairline, 2 * cell.hairline))
  }
}
