// Follows the water from the top of the hill to the river, and works out what it dissolves.
import ./cell
import ./erosion { Wear }
import ./grid { Grid, Spot }
import ./hill { Hill }
import ./water { Amount, Water, Way }
import ./water_table { WaterTable }

// Fresh water that enters the hill.
pub data Source { spot: Spot, volume: Amount }

pub type Flow {
  pub readonly levels: WaterTable,
  // The water that enters each cell.
  pub readonly passing: Grid<Water>,
  // The stone that this water will dissolve in the next step.
  pub readonly wear: Wear,
  // The water that reaches the river.
  pub readonly outflow: Water,
}

// Any less water than this is only a trickle, which leaves a passage dry enough to walk.
pub const brook = 4000

pub fn follow(land: Hill, sources: [Source], rainfall: Size) -> Flow {
  levels = water_table.find(land, rainfall)
  var passing = grid.filled(land.cells.columns, land.cells.rows, Water {}), outflow = Water {}
  var wear = grid.filled<cell.Stone>(land.cells.columns, land.cells.rows, 0)
  for source in sources { passing.at(source.spot).mix(water.fresh(source.volume)) }

  // Water only goes to lower levels, so a cell has had all of its water when its turn comes.
  for spot in reverse levels.order {
    var here = copy passing.at(spot)
    if here.volume == 0 { continue }
    if land.is_river(spot) {
      outflow.mix(here)
      continue
    }

    erosion.erode(land, spot, levels.covers(spot), edit here, edit wear)
    neighbors = spot.neighbors()
    var ways = [closed; 4]
    for side, next in neighbors { ways[side] = way(land, levels, spot, next) }
    parts = here.divide(ways)
    for side, part in parts {
      if part.volume > 0 { passing.at(neighbors[side]).mix(part) }
    }
  }

  Flow { levels, passing, wear, outflow }
}

const closed = Way { width: 0, drop: 0 }

fn way(land: Hill, levels: WaterTable, from: Spot, to: Spot) -> Way {
  start = levels.level(from) else panic("water only enters cells that have a level")
  end = levels.level(to) else return closed
  Way { width: land.width(to) / 10, drop: start - end }
}

// Wet and dry, in the terms of the rules.

pub spec fn carries_a_brook(current: Flow, spot: Spot) -> Bool {
  current.passing.has(spot) and current.passing.at(spot).volume >= 4000
}

pub spec fn holds_water(current: Flow, spot: Spot) -> Bool {
  water_table.is_over_half_flooded(current.levels, spot) or carries_a_brook(current, spot)
}

// A cell that was solid when the water was followed has no level, and is neither wet nor dry.
pub spec fn has_drained(current: Flow, spot: Spot) -> Bool {
  current.levels.level(spot) is not none and not holds_water(current, spot)
}

pub fn Flow.has_brook(self, spot: Spot) -> Bool {
  claim result == carries_a_brook(self, spot)

  @passing.at(spot).volume >= brook
}

pub fn Flow.is_wet(self, spot: Spot) -> Bool {
  claim result == holds_water(self, spot)

  @levels.covers(spot) or @has_brook(spot)
}

pub fn Flow.is_dry(self, spot: Spot) -> Bool {
  claim result == has_drained(self, spot)

  @levels.level(spot) is not none and not @is_wet(spot)
}
