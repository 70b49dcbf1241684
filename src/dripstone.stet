// Stalactites and stalagmites, which grow where rain seeps through the roof of a drained chamber.
import ./cell { Cell, Kind }
import ./flow { Flow }
import ./grid { Spot }
import ./hill { Hill }

pub fn grow(edit land: Hill, current: Flow, rainfall: Size) {
  for spot in land.cells.spots() {
    if not is_chamber(land, spot) { continue }
    if not is_attached(land, spot) { land.cells.at(spot) = cell.hollow }
    if land.cells.has(spot.above()) and land.cell(spot.above()).is_bedrock() {
      drip(edit land, current, spot, rainfall * land.drips[spot.x])
    }
  }
}

fn is_chamber(land: Hill, spot: Spot) -> Bool {
  land.cell(spot).kind is :hollow | :stalactite | :stalagmite
}

// Dripstone breaks off once what it grew on has gone.
fn is_attached(land: Hill, spot: Spot) -> Bool {
  match land.cell(spot).kind {
    :stalactite => land.cell(spot.above()).stone > 0
    :stalagmite => land.cell(spot.below()).stone > 0
    else => true
  }
}

// Adds to the tip of the stalactite that hangs from `top`, and half as much to the stalagmite under
// it. Nothing grows over a running stream, or in a gap that's only a metre high.
fn drip(edit land: Hill, current: Flow, top: Spot, amount: Int) {
  var gap = List<Spot>(), next = top
  while is_chamber(land, next) {
    gap.push(next)
    next = next.below()
  }

  if gap.size < 2 or gap.any(spot => current.has_brook(spot)) { return }
  if gap.first_where(spot => not land.cell(spot).is_filled()) is some(tip) {
    deposit(edit land, current, tip, :stalactite, amount)
  }

  if gap.last_where(spot => not land.cell(spot).is_filled()) is some(tip) {
    deposit(edit land, current, tip, :stalagmite, amount / 2)
  }
}

fn deposit(edit land: Hill, current: Flow, tip: Spot, kind: Kind, amount: Int) {
  if amount == 0 or not current.is_dry(tip) { return }
  before = land.cell(tip)
  land.cells.at(tip) = Cell {
    kind: if before.kind is :hollow { kind } else { before.kind },
    stone: min(before.stone + amount, cell.most_dripstone),
  }
}
