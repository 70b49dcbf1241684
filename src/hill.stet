// The limestone, and the valley to its right.
import ./cell { Cell }
import ./grid { Grid, Spot }

pub type Hill {
  pub cells: Grid<Cell>,
  // How readily each cell dissolves, where 1 is usual.
  pub softness: Grid<F64>,
  // For each column, the dripstone that a unit of rain leaves on a roof in one step.
  pub drips: List<Int>,
  // The mouths of the cracks that reach the top of the hill, from left to right.
  pub sinks: List<Spot>,
  // For each row, the column where the valley begins, or will once the river has cut that deep.
  pub cliff: List<Int>,
  // The row that the river runs in.
  pub river_row: Int,
}

// The edges of the picture are solid.
pub fn Hill.cell(self, spot: Spot) -> Cell {
  if @cells.has(spot) { @cells.at(spot) } else { cell.rock }
}

// Water that comes out of the cliff falls through the valley's air, but none crosses the sky.
pub fn Hill.width(self, spot: Spot) -> cell.Stone {
  here = @cell(spot)
  if here.kind is :outdoors and spot.x < @cliff[spot.y] { 0 } else { here.width() }
}

pub fn Hill.is_river(self, spot: Spot) -> Bool { spot.y == @river_row and spot.x >= @cliff[spot.y] }

pub fn Hill.river(self) -> List<Spot> {
  start = @cliff[@river_row]
  List.filled_by(@cells.columns - start, x => Spot { x: start + x, y: @river_row })
}

// How many metres the river cuts down at a time.
const valley_step = 2

// The river always keeps a bed of rock under it.
pub fn Hill.can_lower_valley(self) -> Bool { @river_row + valley_step < @cells.rows - 1 }

pub fn Hill.lower_valley(edit self) {
  if not @can_lower_valley() { return }
  for _ in 0..valley_step {
    @river_row += 1
    for spot in @river() { @cells.at(spot) = cell.outdoors }
  }
}
