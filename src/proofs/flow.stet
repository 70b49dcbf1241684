// Why no water is lost on the way down.
part of flow

spec fn volume_in(passing: Grid<Water>, spots: [Spot]) -> Int {
  spots.sum(spot => water_in(passing, spot).volume)
}

spec fn hunger_in(passing: Grid<Water>, spots: [Spot]) -> Int {
  spots.sum(spot => water_in(passing, spot).hunger)
}

// Only cells with a level have water, and a cell with no water has no hunger either.
spec fn is_sound(levels: WaterTable, passing: Grid<Water>) -> Bool {
  every spot: Spot {
    water_in(passing, spot) == Water {}
      or (water_in(passing, spot).volume > 0 and levels.level(spot) is not none)
  }
}

spec fn is_poured(before: Grid<Water>, after: Grid<Water>, spot: Spot, part: Water) -> Bool {
  water_in(after, spot).volume == water_in(before, spot).volume + part.volume
    and water_in(after, spot).hunger == water_in(before, spot).hunger + part.hunger
    and every other: Spot {
      other == spot or water_in(after, other) == water_in(before, other)
    }
}

proof fn pouring_adds(
  before: Grid<Water>,
  after: Grid<Water>,
  spot: Spot,
  part: Water,
  spots: [Spot],
) {
  require is_poured(before, after, spot, part), spots.count_of(spot) <= 1
  claim volume_in(after, spots)
    == volume_in(before, spots) + if spots.has(spot) { part.volume } else { 0 }
  claim hunger_in(after, spots)
    == hunger_in(before, spots) + if spots.has(spot) { part.hunger } else { 0 }

  if spots.size > 0 {
    pouring_adds(before, after, spot, part, spots[..spots.size - 1])
  }
}

proof fn lower_cells_come_first(levels: WaterTable, at: Int) {
  require 0 <= at < levels.order.size
  claim every to: Spot {
    if fall(levels, levels.order[at], to) > 0 { levels.order[..at].count_of(to) == 1 }
  }

  claim every to in levels.order[at..] { fall(levels, levels.order[at], to) == 0 }
}

proof fn river_is_unchanged(land: Hill, before: Grid<Water>, after: Grid<Water>, spots: [Spot]) {
  require every spot in spots { water_in(after, spot) == water_in(before, spot) }
  claim volume_in_river(land, after, spots) == volume_in_river(land, before, spots)
}
