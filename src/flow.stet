// Follows the water from the top of the hill to the river, and works out what it dissolves.
part proofs/flow

import ./cell
import ./erosion { Wear }
import ./grid { Grid, Spot }
import ./hill { Hill }
import ./water { Amount, Water, Way }
import ./water_table { WaterTable }

// Fresh water that enters the hill.
pub data Source { spot: Spot, volume: Amount }

pub type Flow {
  pub readonly levels: WaterTable,
  // The water that enters each cell.
  pub readonly passing: Grid<Water>,
  // The stone that this water will dissolve in the next step.
  pub readonly wear: Wear,
  // The water that reaches the river.
  pub readonly outflow: Water,
}

// Any less water than this is only a trickle, which leaves a cell dry.
pub const brook = 4000

// The rule.

// How far the level falls from one cell to another. It's 0 if it doesn't, or if either has none.
spec fn fall(levels: WaterTable, from: Spot, to: Spot) -> Int {
  start = levels.level(from) else return 0
  end = levels.level(to) else return 0
  max(start - end, 0)
}

// How strongly water is drawn to a cell, by its width in hundredths of a millimetre, and its drop.
spec fn pull(land: Hill, levels: WaterTable, from: Spot, to: Spot) -> Int {
  width = hill.width_for_water(land, to) / 10
  width * width * fall(levels, from, to)
}

pub spec fn water_in(passing: Grid<Water>, spot: Spot) -> Water {
  if passing.has(spot) { passing.at(spot) } else { Water {} }
}

spec fn volume_in_river(land: Hill, passing: Grid<Water>, spots: [Spot]) -> Int {
  spots.sum(spot => if hill.is_in_river(land, spot) { water_in(passing, spot).volume } else { 0 })
}

// The water's way down.

pub fn follow(land: Hill, sources: [Source], rainfall: Size) -> Flow {
  // All the water comes out in the valley, and carries just the stone that the hill will lose.
  claim result.outflow.volume == sources.sum(source => source.volume)
  claim result.outflow.volume == volume_in_river(land, result.passing, result.levels.order)
  claim erosion.total(result.wear)
    == water.solubility * result.outflow.volume - result.outflow.hunger

  // There's never any in solid rock, or in the sky.
  claim every spot: Spot {
    if water_in(result.passing, spot).volume > 0 {
      hill.lets_water_through(land, spot) or hill.is_in_river(land, spot)
    }
  }

  levels = water_table.find(land, rainfall)
  var passing = rain_on(land, levels, sources), outflow = Water {}
  var wear = grid.filled<cell.Stone>(land.cells.columns, land.cells.rows, 0)
  spec fallen = sources.sum(source => source.volume)

  // Water only goes to lower levels, so a cell has had all of its water when its turn comes.
  for at, spot in reverse levels.order {
    invariant is_sound(levels, passing)
    invariant outflow.volume + volume_in(passing, levels.order[..at]) == fallen
    invariant outflow.volume == volume_in_river(land, passing, levels.order[at..])
    invariant outflow.hunger + hunger_in(passing, levels.order[..at]) + erosion.total(wear)
      == 14 * fallen

    var here = copy passing.at(spot)
    if here.volume == 0 { continue }
    if land.is_river(spot) {
      outflow.mix(here)
      continue
    }

    erosion.erode(land, spot, levels.covers(spot), edit here, edit wear)
    proof lower_cells_come_first(levels, at)
    spec before = passing
    pass_on(land, levels, spot, here, edit passing, proof_only(levels.order[..at]))
    proof river_is_unchanged(land, before, passing, levels.order[at..])
  }

  Flow { levels, passing, wear, outflow }
}

// Returns the water in each cell before any has moved.
fn rain_on(land: Hill, levels: WaterTable, sources: [Source]) -> Grid<Water> {
  claim is_sound(levels, result)
  claim volume_in(result, levels.order) == sources.sum(source => source.volume)
  claim hunger_in(result, levels.order) == 14 * volume_in(result, levels.order)

  var passing = grid.filled(land.cells.columns, land.cells.rows, Water {})
  for at, source in sources {
    invariant volume_in(passing, levels.order) == sources[..at].sum(each => each.volume)
    invariant hunger_in(passing, levels.order) == 14 * volume_in(passing, levels.order)

    if levels.level(source.spot) is none { panic("every sink has a way to the river") }
    spec before = passing
    pour(edit passing, source.spot, water.fresh(source.volume))
    proof pouring_adds(before, passing, source.spot, water.fresh(source.volume), levels.order)
  }

  passing
}

// Divides the water that leaves a cell among its neighbors. `lower` has each cell that it could go
// to, once.
fn pass_on(
  land: Hill,
  levels: WaterTable,
  from: Spot,
  leaving: Water,
  edit passing: Grid<Water>,
  lower: ProofOnly<List<Spot>>,
) {
  proved require every to: Spot {
    if fall(levels, from, to) > 0 { lower.count_of(to) == 1 }
  }

  proved require is_sound(levels, passing)

  // Each gets its share by width and drop.
  claim every to in from.neighbors() {
    water.is_in_proportion(
      water_in(passing, to).volume - water_in(old passing, to).volume,
      leaving.volume,
      pull(land, levels, from, to),
      from.neighbors().sum(next => pull(land, levels, from, next)),
    )
  }

  // Each gets water that's as fresh as the rest.
  claim every to in from.neighbors() {
    water.is_in_proportion(
      water_in(passing, to).hunger - water_in(old passing, to).hunger,
      leaving.hunger,
      water_in(passing, to).volume - water_in(old passing, to).volume,
      leaving.volume,
    )
  }

  // None climbs, skips a cell, or goes into rock or the sky.
  claim every to: Spot {
    water_in(passing, to) == water_in(old passing, to)
      or (grid.are_neighbors(from, to)
        and fall(levels, from, to) > 0
        and hill.lets_water_through(land, to))
  }

  claim is_sound(levels, passing)
  claim volume_in(passing, lower) == volume_in(old passing, lower) + leaving.volume
  claim hunger_in(passing, lower) == hunger_in(old passing, lower) + leaving.hunger

  neighbors = from.neighbors()
  var ways = [closed; 4]
  for side, next in neighbors { ways[side] = way(land, levels, from, next) }
  parts = leaving.divide(ways)
  spec whole = neighbors.sum(next => pull(land, levels, from, next))
  prove every side in 0..4 {
    ways[side].pull() == pull(land, levels, from, neighbors[side])
  }

  prove ways.sum(each => each.pull()) == whole
  prove every side in 0..4 {
    water.is_in_proportion(
      parts[side].volume,
      leaving.volume,
      pull(land, levels, from, neighbors[side]),
      whole,
    )
  }

  prove every side in 0..4 {
    if parts[side].volume > 0 {
      fall(levels, from, neighbors[side]) > 0 and hill.lets_water_through(land, neighbors[side])
    }
  }

  for side, part in parts {
    invariant is_sound(levels, passing)
    invariant volume_in(passing, lower)
      == volume_in(old passing, lower) + parts[..side].sum(each => each.volume)
    invariant hunger_in(passing, lower)
      == hunger_in(old passing, lower) + parts[..side].sum(each => each.hunger)
    invariant every i in 0..side {
      water_in(passing, neighbors[i]).volume
        == water_in(old passing, neighbors[i]).volume + parts[i].volume
    }

    invariant every i in 0..side {
      water_in(passing, neighbors[i]).hunger
        == water_in(old passing, neighbors[i]).hunger + parts[i].hunger
    }

    invariant every to: Spot {
      water_in(passing, to) == water_in(old passing, to)
        or any i in 0..side { to == neighbors[i] and parts[i].volume > 0 }
    }

    if part.volume == 0 { continue }
    spec before = passing
    pour(edit passing, neighbors[side], part)
    proof pouring_adds(before, passing, neighbors[side], part, lower)
  }
}

fn pour(edit passing: Grid<Water>, spot: Spot, part: Water) {
  claim is_poured(old passing, passing, spot, part)

  passing.at(spot).mix(part)
}

const closed = Way { width: 0, drop: 0 }

fn way(land: Hill, levels: WaterTable, from: Spot, to: Spot) -> Way {
  claim result.pull() == pull(land, levels, from, to)
  claim if result.drop > 0 { result.width == hill.width_for_water(land, to) / 10 }
  claim max(result.drop, 0) == fall(levels, from, to)

  start = levels.level(from) else panic("water only enters cells that have a level")
  end = levels.level(to) else return closed
  Way { width: land.width(to) / 10, drop: start - end }
}

// Wet and dry, in the terms of the rules.

pub spec fn carries_a_brook(current: Flow, spot: Spot) -> Bool {
  current.passing.has(spot) and current.passing.at(spot).volume >= 4000
}

pub spec fn holds_water(current: Flow, spot: Spot) -> Bool {
  water_table.is_over_half_flooded(current.levels, spot) or carries_a_brook(current, spot)
}

// A cell that was solid when the water was followed has no level, and is neither wet nor dry.
pub spec fn has_drained(current: Flow, spot: Spot) -> Bool {
  current.levels.level(spot) is not none and not holds_water(current, spot)
}

pub fn Flow.has_brook(self, spot: Spot) -> Bool {
  claim result == carries_a_brook(self, spot)

  @passing.at(spot).volume >= brook
}

pub fn Flow.is_wet(self, spot: Spot) -> Bool {
  claim result == holds_water(self, spot)

  @levels.covers(spot) or @has_brook(spot)
}

pub fn Flow.is_dry(self, spot: Spot) -> Bool {
  claim result == has_drained(self, spot)

  @levels.level(spot) is not none and not @is_wet(spot)
}
