// Where the cave has lost its roof, and is too wide to be a shaft.
import ./cell
import ./grid { Spot }
import ./hill { Hill }

// This many metres under the open sky make a gorge.
const min_width = 7

// The rule.

spec fn lets_light_through(land: Hill, spot: Spot) -> Bool {
  cell.is_open_space(land.cell(spot)) or land.cell(spot).kind is :outdoors
}

// It's open or outdoors, and so is every cell above it in the picture.
spec fn sees_the_sky(land: Hill, spot: Spot) -> Bool {
  spot.y >= 0 and every y in 0..spot.y + 1 { lets_light_through(land, Spot { x: spot.x, y }) }
}

spec fn starts_seven_under_the_sky(land: Hill, left: Int, y: Int) -> Bool {
  every x in left..left + 7 { sees_the_sky(land, Spot { x, y }) }
}

// It's open, and is one of seven cells side by side that all see the sky.
pub spec fn is_gorge(land: Hill, spot: Spot) -> Bool {
  cell.is_open_space(land.cell(spot))
    and any left in spot.x - 6..spot.x + 1 { starts_seven_under_the_sky(land, left, spot.y) }
}

// The search.

pub fn find(land: Hill) -> Set<Spot> {
  claim every spot: Spot { result.has(spot) == is_gorge(land, spot) }

  depths = List.filled_by(land.cells.columns, x => sky_depth(land, x))
  var found = Set<Spot>()
  for spot in land.cells.spots() {
    invariant every other: Spot {
      found.has(other) == (not _rest.has(other) and is_gorge(land, other))
    }

    if is_under_wide_sky(land, depths, spot) { found.add(spot) }
  }

  found
}

// How many cells of a column see the sky.
fn sky_depth(land: Hill, x: Int) -> Int {
  claim every y: Int { sees_the_sky(land, Spot { x, y }) == (0 <= y < result) }

  var depth = 0
  loop {
    spot = Spot { x, y: depth }
    if not land.cell(spot).is_open() and land.cell(spot).kind is not :outdoors {
      prove not lets_light_through(land, spot)
      return depth
    }

    depth += 1
  }
}

// `depths` has the sky's depth in each column.
fn is_under_wide_sky(land: Hill, depths: [Int], spot: Spot) -> Bool {
  proved require every other: Spot {
    sees_the_sky(land, other) == (0 <= other.x < depths.size and 0 <= other.y < depths[other.x])
  }

  claim result == is_gorge(land, spot)

  if not land.cell(spot).is_open() { return false }

  // `start` is where the latest run of sky began. Any long enough run this near includes the spot.
  var start = spot.x - min_width + 1
  for x in spot.x - min_width + 1..spot.x + min_width {
    invariant spot.x - 6 <= start <= x < start + 7
    invariant every seen in start..x { sees_the_sky(land, Spot { x: seen, y: spot.y }) }
    invariant every left in spot.x - 6..start { not starts_seven_under_the_sky(land, left, spot.y) }

    is_seen = depths.get(x) is some(depth) and spot.y < depth
    if not is_seen { start = x + 1 }
    if x + 1 - start == min_width { return true }
  }

  false
}
