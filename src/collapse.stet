// Roofs that fall once water no longer holds them up.
import random
import ./cell { Cell }
import ./flow { Flow }
import ./grid { Spot }
import ./hill { Hill }

// A roof is weak over a drained chamber that's this high, and this wide on each side of it.
const weak_height = 3
const weak_half_width = 3

// The chance that a cell of weak roof falls in one step.
const fall_chance = 0.002

// Returns how many cells of roof fell. It works upward, so that a whole heap settles together.
pub fn settle(edit land: Hill, current: Flow, edit rng: random.Rng) -> Size {
  var falls: Size = 0
  for y in reverse 0..land.cells.rows {
    for x in 0..land.cells.columns {
      spot = Spot { x, y }
      if not land.cell(spot.below()).is_open() { continue }
      if land.cell(spot).kind is :rubble {
        drop(edit land, spot)
      } else if gives_way(land, current, spot, edit rng) {
        drop(edit land, spot)
        falls += 1
      }
    }
  }

  falls
}

fn gives_way(land: Hill, current: Flow, spot: Spot, edit rng: random.Rng) -> Bool {
  if not land.cell(spot).is_bedrock() or not is_drained(land, current, spot.below()) {
    return false
  }

  is_loose = not spot.neighbors().any(next => land.cell(next).is_bedrock())
  is_loose or (spans_a_chamber(land, current, spot) and rng.chance(fall_chance))
}

// A pillar anywhere in the chamber holds the roof up.
fn spans_a_chamber(land: Hill, current: Flow, roof: Spot) -> Bool {
  for down in 1..=weak_height {
    for right in -weak_half_width..=weak_half_width {
      if not is_drained(land, current, roof.moved(right, down)) { return false }
    }
  }

  true
}

fn is_drained(land: Hill, current: Flow, spot: Spot) -> Bool {
  land.cell(spot).is_open() and current.is_dry(spot)
}

// The stone lands as rubble, and smashes any small dripstone on its way.
fn drop(edit land: Hill, from: Spot) {
  stone = land.cell(from).stone
  var spot = from
  while land.cell(spot.below()).is_open() {
    land.cells.at(spot) = cell.hollow
    spot = spot.below()
  }

  land.cells.at(spot) = Cell { kind: :rubble, stone }
}
