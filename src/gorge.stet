// Where the cave has lost its roof, and is too wide to be a shaft.
import ./cell
import ./grid { Spot }
import ./hill { Hill }

// The rule.

spec fn lets_light_through(land: Hill, spot: Spot) -> Bool {
  cell.is_open_space(land.cell(spot)) or land.cell(spot).kind is :outdoors
}

// It's open or outdoors, and so is every cell above it in the picture.
spec fn sees_the_sky(land: Hill, spot: Spot) -> Bool {
  spot.y >= 0 and every y in 0..spot.y + 1 { lets_light_through(land, Spot { x: spot.x, y }) }
}

spec fn starts_seven_under_the_sky(land: Hill, left: Int, y: Int) -> Bool {
  every x in left..left + 7 { sees_the_sky(land, Spot { x, y }) }
}

// It's open, and is one of seven cells side by side that all see the sky.
pub spec fn is_gorge(land: Hill, spot: Spot) -> Bool {
  cell.is_open_space(land.cell(spot))
    and any left in spot.x - 6..spot.x + 1 { starts_seven_under_the_sky(land, left, spot.y) }
}
