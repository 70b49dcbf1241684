// The limestone, and the valley to its right.
import ./cell { Cell }
import ./grid { Grid, Spot }

pub type Hill {
  pub cells: Grid<Cell>,
  // How readily each cell dissolves, where 1 is usual.
  pub softness: Grid<F64>,
  // The mouths of the cracks that reach the top of the hill, from left to right.
  pub sinks: List<Spot>,
  // For each row, the column where the valley begins, or will once the river has cut that deep.
  pub cliff: List<Int>,
  // The row that the river runs in.
  pub river_row: Int,
}

// The edges of the picture are solid.
pub fn Hill.cell(self, spot: Spot) -> Cell {
  if @cells.has(spot) { @cells.at(spot) } else { cell.rock }
}

// Water that comes out of the cliff falls through the valley's air, but none crosses the sky.
pub fn Hill.width(self, spot: Spot) -> cell.Stone {
  here = @cell(spot)
  if here.kind is :outdoors and spot.x < @cliff[spot.y] { 0 } else { here.width() }
}

pub fn Hill.is_river(self, spot: Spot) -> Bool { spot.y == @river_row and spot.x >= @cliff[spot.y] }

pub fn Hill.river(self) -> List<Spot> {
  start = @cliff[@river_row]
  List.filled_by(@cells.columns - start, x => Spot { x: start + x, y: @river_row })
}
