// The limestone, and the valley to its right.
import ./cell { Cell }
import ./grid { Grid, Spot }

pub type Hill {
  pub cells: Grid<Cell>,
  // How readily each cell dissolves, where 1 is usual.
  pub softness: Grid<F64>,
  // For each column, the dripstone that a unit of rain leaves on a roof in one step.
  pub drips: List<Int>,
  // The mouths of the cracks that reach the top of the hill, from left to right.
  pub sinks: List<Spot>,
  // For each row, the column where the valley begins, or will once the river has cut that deep.
  pub cliff: List<Int>,
  // The row that the river runs in.
  pub river_row: Int,
}

// The edges of the picture are solid.
pub fn Hill.cell(self, spot: Spot) -> Cell {
  if @cells.has(spot) { @cells.at(spot) } else { cell.rock }
}

// Water that comes out of the cliff falls through the valley's air, but none crosses the sky.
pub spec fn width_for_water(land: Hill, spot: Spot) -> Int {
  here = land.cell(spot)
  gap = 1_000_000 - here.stone
  match here.kind {
    :rock => 0
    :rubble => max(gap, 250_000)
    :outdoors => if land.cliff.get(spot.y) is some(x) and spot.x >= x { gap } else { 0 }
    :crack | :hollow | :stalactite | :stalagmite => gap
  }
}

pub spec fn lets_water_through(land: Hill, spot: Spot) -> Bool { width_for_water(land, spot) > 0 }

pub fn Hill.width(self, spot: Spot) -> cell.Stone {
  claim result == width_for_water(self, spot)

  here = @cell(spot)
  if here.kind is :outdoors and spot.x < @cliff[spot.y] { 0 } else { here.width() }
}

pub spec fn is_in_river(land: Hill, spot: Spot) -> Bool {
  spot.y == land.river_row
    and land.cliff.get(spot.y) is some(x)
    and x <= spot.x < land.cells.columns
}

pub fn Hill.is_river(self, spot: Spot) -> Bool { spot.y == @river_row and spot.x >= @cliff[spot.y] }

pub fn Hill.river(self) -> List<Spot> {
  claim every spot: Spot { result.has(spot) == is_in_river(self, spot) }
  claim every i, spot in result { spot.x == @cliff[@river_row] + i }

  start = @cliff[@river_row]
  List.filled_by(@cells.columns - start, x => Spot { x: start + x, y: @river_row })
}

// How many metres the river cuts down at a time.
const valley_step = 2

// The river always keeps a bed of rock under it.
pub fn Hill.can_lower_valley(self) -> Bool { @river_row + valley_step < @cells.rows - 1 }

// Wherever water could go before, it still can.
pub spec fn closes_no_way(before: Hill, after: Hill) -> Bool {
  every spot: Spot {
    if lets_water_through(before, spot) { lets_water_through(after, spot) }
  }
}

pub fn Hill.lower_valley(edit self) {
  claim closes_no_way(old self, self)
  claim @river_row == old @river_row + if (old self).can_lower_valley() { 2 } else { 0 }

  if not @can_lower_valley() { return }
  for _ in 0..valley_step {
    invariant closes_no_way(old self, self)

    @river_row += 1
    for spot in @river() { @cells.at(spot) = cell.outdoors }
  }
}
