// The three figures that a commission asks for.
import ./grid { Spot }
import ./hall
import ./hill { Hill }
import ./survey { Survey }

pub data Measures { hall: Int, grotto: Int, trek: Int }

// Dripstones that are at least this far in make the grotto.
pub const grotto_distance = 15

pub fn of(land: Hill, found: Survey) -> Measures {
  Measures {
    hall: hall.largest(found.walkable)?.area() else 0,
    grotto: grotto(land, found).size,
    trek: if farthest(found) is some(spot) { found.walkable[spot] } else { 0 },
  }
}

pub fn grotto(land: Hill, found: Survey) -> List<Spot> {
  found.walkable.keys()
    .filter(spot => found.walkable[spot] >= grotto_distance and land.cell(spot).is_decorated())
}

// Where the trek ends. It's none if no cell counts.
pub fn farthest(found: Survey) -> Spot? {
  found.walkable.keys().max_by(spot => found.walkable[spot])
}
