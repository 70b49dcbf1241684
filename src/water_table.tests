import ./sketch { at, hill_of, jumble, plain_width, sides }

// How far the water stands above the floor of a spot, in micrometres.
fn depth_at(levels: WaterTable, spot: Spot) -> Int {
  (levels.level(spot) else panic("it has no level")) + 1_000_000 * spot.y
}

// A cell with one crack of this width between it and the river.
fn behind_a_crack(width: cell.Stone) -> Hill {
  var land = hill_of(".1~")
  land.cells.at(at(1, 0)) = cell.crack(width)
  land
}

test "each widening of a crack lowers the water behind it, right up to a metre" {
  widths = [8000, 10_000, 20_000, 100_000, 500_000, 999_000]
  depths = widths.map(width => depth_at(find(behind_a_crack(width), 2), at(0, 0)))
  for wider in 1..depths.size { expect depths[wider] < depths[wider - 1] }
}

test "the level rises in step with the rain" {
  depths = [0, 1, 2, 5].map(rainfall => depth_at(find(behind_a_crack(10_000), rainfall), at(1, 0)))
  expect depths == [1, 60_001, 120_001, 300_001]
}

test "a cell is covered once it's more than half under water, and not before" {
  (depth, is_covered) = each((0, false), (500_000, false), (500_001, true), (3_000_000, true))
  var levels = grid.filled<Int?>(1, 3, none)
  levels.at(at(0, 2)) = depth - 2_000_000
  expect WaterTable { levels, order: [at(0, 2)] }.covers(at(0, 2)) == is_covered
}

test "a sealed room has no level, and nor does one that only the sky joins to the valley" {
  land = hill_of("""
    ####   #
    #.##.# #
    ######~~
    """)
  levels = find(land, 2)
  spot = each(at(1, 1), at(4, 1), at(4, 0), at(5, 0), at(-1, 0))
  expect levels.level(spot) is none and not levels.covers(spot)
  expect levels.level(at(6, 0)) is not none
}

// The water table, done slowly: lower any level that can be lowered, until none can.
fn plain_levels(land: Hill, rainfall: Int) -> Map<Spot, Int> {
  var levels = Map<Spot, Int>(), has_changed = true
  for x in land.cliff[land.river_row]..land.cells.columns {
    levels[at(x, land.river_row)] = -1_000_000 * land.river_row
  }

  while has_changed {
    has_changed = false
    for spot in land.cells.spots() {
      width = plain_width(land, spot)
      if width == 0 { continue }
      lowest = sides(spot).filter_map(side => levels.get(side)).min() else continue
      level = max(-1_000_000 * spot.y, lowest + 1 + rainfall * 6_000_000 / width.isqrt())
      if levels.get(spot) is some(before) and before <= level { continue }
      levels[spot] = level
      has_changed = true
    }
  }

  levels
}

test "it agrees with a plain water table, in hills of any shape" {
  for seed in 0..60 {
    (land, rainfall) = (jumble(seed), seed % 6)
    (found, plain) = (find(land, rainfall), plain_levels(land, rainfall))
    for spot in land.cells.spots() { expect found.level(spot) == plain.get(spot) }
    expect found.order.size == plain.size and Set.of(found.order) == Set.of(plain.keys())
    expect found.order.map(spot => plain[spot]).is_sorted()
  }
}

// A water table that stands at these depths over each cell's floor, however it might have got
// there.
pub fn standing_at(depths: Grid<Int>) -> WaterTable {
  levels =
    grid.filled_by<Int?>(depths.columns, depths.rows, spot => floor_of(spot) + depths.at(spot))
  WaterTable { levels, order: depths.spots().list().sorted_by(spot => levels.at(spot) else never) }
}
