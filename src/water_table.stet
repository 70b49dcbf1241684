// The level that water stands at in each crack and passage. It's as low as it can be while water
// still runs to the river, so it's high in tight rock, and falls as the cracks widen.
import ./cell
import ./grid { Grid, Spot }
import ./hill { Hill }

pub type WaterTable {
  // Heights in micrometres. A cell has none if no way joins it to the river.
  levels: Grid<Int?>,
  // The cells that have a level, from the lowest level to the highest.
  pub readonly order: List<Spot>,
}

// The height of a cell's floor.
fn floor_of(spot: Spot) -> Int { -spot.y * cell.metre }

// How far the level has to rise to push the rain through one cell of this width. It's never 0, so
// every cell but the river's has a neighbor with a lower level.
fn friction(width: cell.Stone, rainfall: Size) -> Int { 1 + rainfall * 6_000_000 / width.isqrt() }

// Floods the hill from the river, always going on from the lowest level that's been reached.
pub fn find(land: Hill, rainfall: Size) -> WaterTable {
  var levels = grid.filled<Int?>(land.cells.columns, land.cells.rows, none)
  var order = List<Spot>(), edge = Heap<(Int, Spot)>()
  for spot in land.river() {
    levels.at(spot) = floor_of(spot)
    edge.push((floor_of(spot), spot), (a, b) => a.0 < b.0)
  }

  while edge.pop((a, b) => a.0 < b.0) is some((level, spot)) {
    order.push(spot)
    for next in spot.neighbors() {
      width = land.width(next)
      if width == 0 or levels.at(next) is not none { continue }
      raised = max(floor_of(next), level + friction(width, rainfall))
      levels.at(next) = raised
      edge.push((raised, next), (a, b) => a.0 < b.0)
    }
  }

  WaterTable { levels, order }
}

pub fn WaterTable.level(self, spot: Spot) -> Int? {
  if @levels.has(spot) { @levels.at(spot) } else { none }
}

// A level of 0 is the floor of the top row, and each row is a metre below the last.
pub spec fn is_over_half_flooded(levels: WaterTable, spot: Spot) -> Bool {
  levels.level(spot) is some(level) and level + 1_000_000 * spot.y > 500_000
}

pub fn WaterTable.covers(self, spot: Spot) -> Bool {
  claim result == is_over_half_flooded(self, spot)

  @level(spot) is some(level) and level - floor_of(spot) > cell.metre / 2
}
