// The three figures that a commission asks for.
import ./grid { Spot }
import ./hall
import ./hill { Hill }
import ./survey { Survey }

pub data Measures { hall: Int, grotto: Int, trek: Int }

// Dripstones that are at least this far in make the grotto.
pub const grotto_distance = 15

spec fn is_in_grotto(land: Hill, found: Survey, spot: Spot) -> Bool {
  found.walkable.get(spot) is some(steps)
    and steps >= 15
    and land.cell(spot).kind is :stalactite | :stalagmite
    and land.cell(spot).stone >= 100_000
}

pub fn of(land: Hill, found: Survey) -> Measures {
  claim any best: hall.Hall? {
    hall.is_largest(found.walkable, best) and result.hall == hall.area_of(best)
  }

  claim result.grotto == found.walkable.keys().count(spot => is_in_grotto(land, found, spot))
  claim every _, steps in found.walkable { steps <= result.trek }
  claim if found.walkable.is_empty() {
    result.trek == 0
  } else {
    any _, steps in found.walkable { steps == result.trek }
  }

  Measures {
    hall: hall.largest(found.walkable)?.area() else 0,
    grotto: grotto(land, found).size,
    trek: if farthest(found) is some(spot) { found.walkable[spot] } else { 0 },
  }
}

pub fn grotto(land: Hill, found: Survey) -> List<Spot> {
  found.walkable.keys()
    .filter(spot => found.walkable[spot] >= grotto_distance and land.cell(spot).is_decorated())
}

// Where the trek ends. It's none if no cell counts.
pub fn farthest(found: Survey) -> Spot? {
  claim if result is some(end) {
    found.walkable.has(end) and every _, steps in found.walkable { steps <= found.walkable[end] }
  } else {
    found.walkable.is_empty()
  }

  found.walkable.keys().max_by(spot => found.walkable[spot])
}
