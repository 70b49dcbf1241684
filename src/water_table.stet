// The level that water stands at in each crack and passage. It's as low as it can be while water
// still runs to the river, so it's high in tight rock, and falls as the cracks widen.
import ./cell
import ./grid { Grid, Spot }
import ./hill { Hill }

pub type WaterTable {
  // Heights in micrometres. A cell has none if no way joins it to the river.
  levels: Grid<Int?>,
  // The cells that have a level, from the lowest level to the highest.
  pub readonly order: List<Spot>,
}
  claim every spot: Spot {
    @order.count_of(spot) == if level_in(@levels, spot) is none { 0 } else { 1 }
  }
  claim rises(@levels, @order)

// The height of a cell's floor.
fn floor_of(spot: Spot) -> Int { -spot.y * cell.metre }

// How far the level has to rise to push the rain through one cell of this width. It's never 0, so
// every cell but the river's has a neighbor with a lower level.
fn friction(width: cell.Stone, rainfall: Size) -> Int { 1 + rainfall * 6_000_000 / width.isqrt() }

// Floods the hill from the river, always going on from the lowest level that's been reached.
pub fn find(land: Hill, rainfall: Size) -> WaterTable {
  // The cells that have a level are the river, and just those that water can get to from there.
  claim every spot: Spot {
    if hill.is_in_river(land, spot) { result.level(spot) is not none }
  }

  claim every spot in result.order { has_spread(land, result.levels, spot) }
  claim every spot in result.order { has_a_way_down(land, result.levels, spot) }

  var flood = Flood { levels: grid.filled<Int?>(land.cells.columns, land.cells.rows, none) }
  river = land.river()
  for at, spot in river {
    invariant every other: Spot {
      (level_in(flood.levels, other) is not none) == river[..at].has(other)
    }

    flood.reach(spot, floor_of(spot))
  }

  while flood.take_lowest() is some((level, spot)) {
    invariant every other: Spot {
      if level_in(flood.levels, other) is not none { has_a_way_down(land, flood.levels, other) }
    }

    flood.spread(land, rainfall, spot, level)
  }

  WaterTable { levels: take flood.levels, order: take flood.order }
}

pub fn WaterTable.level(self, spot: Spot) -> Int? {
  if @levels.has(spot) { @levels.at(spot) } else { none }
}

// A water table that's partly found. Each cell with a level is either in `order`, or in `edge` to
// wait for its turn.
type Flood { levels: Grid<Int?>, order: List<Spot> = [], edge: Heap<(Int, Spot)> = Heap() }
  claim every spot: Spot {
    @order.count_of(spot) + @edge.items().count(item => item.1 == spot)
      == if level_in(@levels, spot) is none { 0 } else { 1 }
  }
  claim every item in @edge.items() { level_in(@levels, item.1) == item.0 }
  claim is_heap(@edge.items(), is_lower)
  claim rises(@levels, @order)
  claim every item in @edge.items() { are_no_higher(@levels, @order, item.0) }

fn is_lower(a: (Int, Spot), b: (Int, Spot)) -> Bool { a.0 < b.0 }

// Gives a cell its level.
fn Flood.reach(edit self, spot: Spot, level: Int) {
  proved require level_in(@levels, spot) is none and are_no_higher(@levels, @order, level)
  claim every other: Spot {
    level_in(@levels, other) == if other == spot { level } else { level_in(old @levels, other) }
  }

  claim @order == old @order

  @levels.at(spot) = level
  @edge.push((level, spot), is_lower)
}

fn Flood.take_lowest(edit self) -> (Int, Spot)? {
  claim match result {
    some((level, spot)) => @order == old @order + [spot]
      and level_in(@levels, spot) == level
      and are_no_higher(@levels, @order, level)
    none => @order == old @order and @edge.items().is_empty()
  }

  lowest = try @edge.pop(is_lower)
  @order.push(lowest.1)
  lowest
}

// Gives a level to each neighbor of `spot` that water can enter, unless it has one.
fn Flood.spread(edit self, land: Hill, rainfall: Size, spot: Spot, level: Int) {
  proved require level_in(@levels, spot) == level and are_no_higher(@levels, @order, level)
  claim has_spread(land, @levels, spot) and @order == old @order
  claim every other: Spot {
    level_in(@levels, other) == level_in(old @levels, other)
      or (level_in(old @levels, other) is none and has_a_way_down(land, @levels, other))
  }

  neighbors = spot.neighbors()
  for side, next in neighbors {
    invariant level_in(@levels, spot) == level and are_no_higher(@levels, @order, level)
    invariant every i in 0..side {
      if hill.lets_water_through(land, neighbors[i]) { level_in(@levels, neighbors[i]) is not none }
    }

    invariant every other: Spot {
      level_in(@levels, other) == level_in(old @levels, other)
        or (level_in(old @levels, other) is none and has_a_way_down(land, @levels, other))
    }

    width = land.width(next)
    if width == 0 or @levels.at(next) is not none { continue }
    @reach(next, max(floor_of(next), level + friction(width, rainfall)))
  }
}

// The words that the claims use.

spec fn level_in(levels: Grid<Int?>, spot: Spot) -> Int? {
  if levels.has(spot) { levels.at(spot) } else { none }
}

spec fn height_in(levels: Grid<Int?>, spot: Spot) -> Int { level_in(levels, spot) else 0 }

spec fn rises(levels: Grid<Int?>, order: [Spot]) -> Bool {
  every j in 0..order.size {
    every i in 0..j { height_in(levels, order[i]) <= height_in(levels, order[j]) }
  }
}

spec fn are_no_higher(levels: Grid<Int?>, spots: [Spot], level: Int) -> Bool {
  every spot in spots { height_in(levels, spot) <= level }
}

// Each neighbor that water can enter has a level.
spec fn has_spread(land: Hill, levels: Grid<Int?>, spot: Spot) -> Bool {
  every next: Spot {
    if grid.are_neighbors(spot, next) and hill.lets_water_through(land, next) {
      level_in(levels, next) is not none
    }
  }
}

// It's in the river, or water can be in it and has a lower neighbor to go to.
spec fn has_a_way_down(land: Hill, levels: Grid<Int?>, spot: Spot) -> Bool {
  hill.is_in_river(land, spot)
    or (hill.lets_water_through(land, spot) and any next: Spot {
      grid.are_neighbors(spot, next)
        and level_in(levels, next) is some(lower)
        and level_in(levels, spot) is some(level)
        and lower < level
    })
}

// A level of 0 is the floor of the top row, and each row is a metre below the last.
pub spec fn is_over_half_flooded(levels: WaterTable, spot: Spot) -> Bool {
  levels.level(spot) is some(level) and level + 1_000_000 * spot.y > 500_000
}

pub fn WaterTable.covers(self, spot: Spot) -> Bool {
  claim result == is_over_half_flooded(self, spot)

  @level(spot) is some(level) and level - floor_of(spot) > cell.metre / 2
}
