// Which stone the water in a cell touches, and so how cracks and passages widen.
import ./cell { Cell, Stone }
import ./grid { Grid, Spot }
import ./hill { Hill }
import ./water { Water }

// The stone that each cell loses in one step.
pub type Wear = Grid<Stone>

// How exposed stone is to the water. In a crack that grows with the width.
const hairline_exposure = 1.2
const exposure_per_metre = 9.0

// Silt shields a floor, and only spray reaches a roof that isn't under water.
const wall_exposure = 0.8
const floor_exposure = 1.0
const flooded_roof_exposure = 7.0
const dry_roof_exposure = 5.5

// Each time this much more water passes, it works on stone that's a metre further away.
const volume_per_metre = 6500

pub spec fn total(wear: Wear) -> Int { wear.items().sum() }

// The water carries off just the stone that's added to the wear. So once it's saturated, it wears
// nothing.
spec fn is_carried_off(before: (Water, Wear), after: (Water, Wear)) -> Bool {
  after.0.volume == before.0.volume
    and total(after.1) - total(before.1) == before.0.hunger - after.0.hunger
    and after.0.hunger <= before.0.hunger
    and if before.0.hunger == 0 { after.1 == before.1 }
}

// Lets the water that passes through a spot dissolve the stone that it touches.
pub fn erode(land: Hill, spot: Spot, is_flooded: Bool, edit passing: Water, edit wear: Wear) {
  claim is_carried_off((old passing, old wear), (passing, wear))

  here = land.cell(spot)
  if here.kind is :outdoors { return }
  if here.stone > 0 {
    exposure = hairline_exposure + exposure_per_metre * F64(here.width()) / F64(cell.metre)
    return bite(land, spot, exposure, edit passing, edit wear)
  }

  roof_exposure = if is_flooded { flooded_roof_exposure } else { dry_roof_exposure }
  reach = 1 + passing.volume / volume_per_metre
  for (right, down, exposure) in [
    (0, -1, roof_exposure),
    (0, 1, floor_exposure),
    (-1, 0, wall_exposure),
    (1, 0, wall_exposure),
  ] {
    if distance_to_stone(land, spot, right, down, reach) is some(distance) {
      face = spot.moved(right * distance, down * distance)
      bite(land, face, exposure / F64(distance), edit passing, edit wear)
    }
  }
}

// Looks across a passage in one direction. It's none if the stone is out of reach, or if the way
// leads outdoors or off the picture.
fn distance_to_stone(land: Hill, spot: Spot, right: Int, down: Int, reach: Int) -> Int? {
  for distance in 1..=reach {
    next = spot.moved(right * distance, down * distance)
    if not land.cells.has(next) or land.cell(next).kind is :outdoors { return none }
    if land.cell(next).stone > 0 { return distance }
  }

  none
}

// More water scours harder. Without that, two cracks would widen alike and neither would win.
fn bite(land: Hill, face: Spot, exposure: F64, edit passing: Water, edit wear: Wear) {
  claim is_carried_off((old passing, old wear), (passing, wear))

  softness = land.softness.at(face)
  contact = exposure * softness * softness * F64(passing.volume).sqrt()
  left = land.cell(face).stone - wear.at(face)
  wear.at(face) += passing.dissolve(
    left,
    contact.ceil().to_int() else panic("its factors are small"),
  )
}

pub spec fn lost_at(wear: Wear, spot: Spot) -> Int {
  if wear.has(spot) { wear.at(spot) } else { 0 }
}

// A cell loses just this much stone, and is a hollow once it has none.
spec fn is_worn(before: Cell, after: Cell, lost: Int) -> Bool {
  after.stone == before.stone - lost
    and after.kind == if lost > 0 and after.stone == 0 { :hollow } else { before.kind }
}

pub fn apply(edit land: Hill, wear: Wear) {
  claim every spot: Spot {
    is_worn((old land).cell(spot), land.cell(spot), lost_at(wear, spot))
  }

  for spot in wear.spots() {
    invariant every other: Spot {
      is_worn(
        (old land).cell(other),
        land.cell(other),
        if _rest.has(other) { 0 } else { lost_at(wear, other) },
      )
    }

    if wear.at(spot) > 0 { land.cells.at(spot).wear_away(wear.at(spot)) }
  }
}
