// Roofs that fall once water no longer holds them up.
import random
import ./cell { Cell }
import ./flow { Flow }
import ./grid { Spot }
import ./hill { Hill }

// A roof is weak over a drained chamber that's this high, and this wide on each side of it.
const weak_height = 3
const weak_half_width = 3

// The chance that a cell of weak roof falls in one step.
const fall_chance = 0.002

// The rule.

pub spec fn is_rock(here: Cell) -> Bool { here.kind is :rock | :crack }

spec fn is_alone(land: Hill, block: Spot) -> Bool {
  every spot: Spot {
    if grid.are_neighbors(block, spot) { not is_rock(land.cell(spot)) }
  }
}

// Whether a spot is in the 7 m by 3 m that's under the middle of a roof.
spec fn is_under(roof: Spot, spot: Spot) -> Bool {
  roof.x - 3 <= spot.x <= roof.x + 3 and roof.y < spot.y <= roof.y + 3
}

// There's air right under it, and either it touches no other rock or a whole chamber has drained.
pub spec fn may_fall(land: Hill, current: Flow, roof: Spot) -> Bool {
  (every spot: Spot {
    if spot.x == roof.x and spot.y == roof.y + 1 { flow.has_drained(current, spot) }
  })
    and (is_alone(land, roof) or every spot: Spot {
      if is_under(roof, spot) {
        flow.has_drained(current, spot) and not is_rock(land.cell(spot))
      }
    })
}

pub spec fn only_weak_roofs_fell(before: Hill, after: Hill, current: Flow) -> Bool {
  every spot: Spot {
    if is_rock(before.cell(spot)) and after.cell(spot) != before.cell(spot) {
      may_fall(after, current, spot)
    }
  }
}

// Whatever changes is inside the hill, and leaves a hollow or rubble, which water can get through.
pub spec fn only_crumbles(before: Hill, after: Hill) -> Bool {
  every spot: Spot {
    after.cell(spot) == before.cell(spot)
      or (before.cell(spot).kind is not :outdoors
        and (after.cell(spot) == cell.hollow or after.cell(spot).kind is :rubble))
  }
}

// The falls.

// Returns how many cells of roof fell. It works upward, so that a whole heap settles together.
pub fn settle(edit land: Hill, current: Flow, edit rng: random.Rng) -> Size {
  claim only_crumbles(old land, land)
  claim only_weak_roofs_fell(old land, land, current)

  var falls: Size = 0
  for y in reverse 0..land.cells.rows {
    invariant only_crumbles(old land, land) and only_weak_roofs_fell(old land, land, current)

    for x in 0..land.cells.columns {
      spot = Spot { x, y }
      if not land.cell(spot.below()).is_open() { continue }
      if land.cell(spot).kind is :rubble {
        drop(edit land, spot)
      } else if gives_way(land, current, spot, edit rng) {
        drop(edit land, spot)
        falls += 1
      }
    }
  }

  falls
}

fn gives_way(land: Hill, current: Flow, spot: Spot, edit rng: random.Rng) -> Bool {
  claim if result { is_rock(land.cell(spot)) and may_fall(land, current, spot) }

  if not land.cell(spot).is_bedrock() or not is_drained(land, current, spot.below()) {
    return false
  }

  is_loose = not spot.neighbors().any(next => land.cell(next).is_bedrock())
  is_loose or (spans_a_chamber(land, current, spot) and rng.chance(fall_chance))
}

// A pillar anywhere in the chamber holds the roof up.
fn spans_a_chamber(land: Hill, current: Flow, roof: Spot) -> Bool {
  claim if result {
    every spot: Spot {
      if is_under(roof, spot) { is_air(land, current, spot) }
    }
  }

  for down in 1..weak_height + 1 {
    invariant every spot: Spot {
      if is_under(roof, spot) and spot.y < roof.y + down { is_air(land, current, spot) }
    }

    for right in -weak_half_width..weak_half_width + 1 {
      invariant every spot: Spot {
        if is_under(roof, spot) and spot.y == roof.y + down and spot.x < roof.x + right {
          is_air(land, current, spot)
        }
      }

      if not is_drained(land, current, roof.moved(right, down)) { return false }
    }
  }

  true
}

spec fn is_air(land: Hill, current: Flow, spot: Spot) -> Bool {
  land.cell(spot).is_open() and flow.has_drained(current, spot)
}

fn is_drained(land: Hill, current: Flow, spot: Spot) -> Bool {
  land.cell(spot).is_open() and current.is_dry(spot)
}

// The stone lands as rubble, and smashes any small dripstone on its way.
fn drop(edit land: Hill, from: Spot) {
  proved require land.cell(from).kind is not :outdoors
  claim only_crumbles(old land, land)
  claim every spot: Spot {
    if spot != from and is_rock((old land).cell(spot)) { land.cell(spot) == (old land).cell(spot) }
  }

  stone = land.cell(from).stone
  var spot = from
  while land.cell(spot.below()).is_open() {
    land.cells.at(spot) = cell.hollow
    spot = spot.below()
  }

  land.cells.at(spot) = Cell { kind: :rubble, stone }
}
