// Stalactites and stalagmites, which grow where rain seeps through the roof of a drained chamber.
import ./cell { Cell, Kind }
import ./flow { Flow }
import ./grid { Spot }
import ./hill { Hill }

// The rule.

spec fn is_space(land: Hill, spot: Spot) -> Bool {
  land.cell(spot).kind is :hollow | :stalactite | :stalagmite
}

// Whether two spots are in one column, with no rock or rubble between them.
spec fn share_a_gap(land: Hill, a: Spot, b: Spot) -> Bool {
  a.x == b.x and every spot: Spot {
    if spot.x == a.x and min(a.y, b.y) <= spot.y <= max(a.y, b.y) { is_space(land, spot) }
  }
}

// It has drained, and is in a gap that's more than a metre high and has no stream in it.
pub spec fn suits_dripstone(land: Hill, current: Flow, spot: Spot) -> Bool {
  flow.has_drained(current, spot)
    and (any other: Spot { other != spot and share_a_gap(land, spot, other) })
    and every other: Spot {
      if share_a_gap(land, spot, other) { not flow.carries_a_brook(current, other) }
    }
}

// Nothing changes but the spaces in the hill, and water can still get through each one that does.
pub spec fn only_spaces_change(before: Hill, after: Hill) -> Bool {
  every spot: Spot {
    after.cell(spot) == before.cell(spot)
      or (is_space(before, spot) and is_space(after, spot) and after.cell(spot).stone < cell.metre)
  }
}

// A stalactite needs bedrock or more stalactite over it, and a stalagmite something to stand on.
spec fn would_hold(land: Hill, spot: Spot, kind: Kind) -> Bool {
  match kind {
    :stalactite => land.cell(Spot { x: spot.x, y: spot.y - 1 }).kind is :rock | :crack | :stalactite
    :stalagmite => land.cell(Spot { x: spot.x, y: spot.y + 1 }).kind is not :hollow | :stalactite
    else => true
  }
}

spec fn hangs_in_the_air(land: Hill, spot: Spot) -> Bool {
  not would_hold(land, spot, land.cell(spot).kind)
}

pub spec fn is_all_held(land: Hill) -> Bool {
  every spot: Spot { not hangs_in_the_air(land, spot) }
}

// The growth.

pub fn grow(edit land: Hill, current: Flow, rainfall: Size) {
  claim only_spaces_change(old land, land)
  claim every spot: Spot {
    if land.cell(spot).stone > (old land).cell(spot).stone {
      rainfall > 0 and suits_dripstone(old land, current, spot)
    }
  }

  claim is_all_held(land)

  // This comes first, or new dripstone would fill the gap and seem to hold up the old.
  break_off(edit land)
  for spot in land.cells.spots() {
    invariant is_all_held(land)

    if not is_chamber(land, spot) { continue }
    if land.cells.has(spot.above()) and land.cell(spot.above()).is_bedrock() {
      proof suits_as_before(old land, land, current)
      drip(edit land, current, spot, rainfall * land.drips[spot.x])
    }
  }
}

fn is_chamber(land: Hill, spot: Spot) -> Bool {
  land.cell(spot).kind is :hollow | :stalactite | :stalagmite
}

// Dripstone breaks off once what it grew on has gone. Each sweep goes from the roots to the tips,
// so that all of a long one goes at once.
fn break_off(edit land: Hill) {
  claim only_breaks(old land, land)
  claim is_all_held(land)

  for spot in land.cells.spots() {
    invariant every other: Spot {
      if land.cell(other).kind is :stalactite and not _rest.has(other) {
        not hangs_in_the_air(land, other)
      }
    }

    if land.cell(spot).kind is :stalactite and not is_attached(land, spot) {
      land.cells.at(spot) = cell.hollow
    }
  }

  for y in reverse 0..land.cells.rows {
    invariant only_breaks(old land, land)

    for x in 0..land.cells.columns {
      invariant every other: Spot {
        if hangs_in_the_air(land, other) {
          land.cell(other).kind is :stalagmite and (other.y < y or (other.y == y and other.x >= x))
        }
      }

      spot = Spot { x, y }
      if not is_attached(land, spot) { land.cells.at(spot) = cell.hollow }
    }
  }
}

spec fn only_breaks(before: Hill, after: Hill) -> Bool {
  every spot: Spot {
    after.cell(spot) == before.cell(spot)
      or (is_space(before, spot) and after.cell(spot) == cell.hollow)
  }
}

fn is_attached(land: Hill, spot: Spot) -> Bool {
  match land.cell(spot).kind {
    :stalactite => land.cell(spot.above()).kind is :rock | :crack | :stalactite
    :stalagmite => land.cell(spot.below()).kind is :rock | :crack | :rubble | :stalagmite
    else => true
  }
}

// Adds to the tip of the stalactite that hangs from `top`, and half as much to the stalagmite under
// it. Nothing grows over a running stream, or in a gap that's only a metre high.
fn drip(edit land: Hill, current: Flow, top: Spot, amount: Int) {
  proved require top.y > 0 and land.cell(top.above()).is_bedrock()
  proved require is_all_held(land)
  claim only_spaces_change(old land, land) and is_all_held(land)
  claim every spot: Spot {
    if land.cell(spot) != (old land).cell(spot) {
      amount != 0 and suits_dripstone(old land, current, spot)
    }
  }

  gap = gap_from(land, top)
  if gap.size < 2 or gap.any(spot => current.has_brook(spot)) { return }
  prove every spot in gap {
    if flow.has_drained(current, spot) { suits_dripstone(land, current, spot) }
  } by {
    prove share_a_gap(land, spot, gap[0]) and share_a_gap(land, spot, gap[1])
  }

  if gap.first_where(spot => not land.cell(spot).is_filled()) is some(tip) {
    prove tip == top
      or (gap[tip.y - top.y - 1] == tip.above() and land.cell(tip.above()).is_filled())
    deposit(edit land, current, tip, :stalactite, amount)
  }

  if gap.last_where(spot => not land.cell(spot).is_filled()) is some(tip) {
    prove not is_space(land, tip.below())
      or (gap[tip.y - top.y + 1] == tip.below() and land.cell(tip.below()).is_filled())
    deposit(edit land, current, tip, :stalagmite, amount / 2)
  }
}

// Returns the spots from a roof down to the floor under it.
fn gap_from(land: Hill, top: Spot) -> List<Spot> {
  proved require top.y > 0 and not is_space(land, top.above())
  claim every i, spot in result {
    spot.x == top.x and spot.y == top.y + i and is_space(land, spot)
  }

  claim every spot in result {
    every other: Spot { share_a_gap(land, spot, other) == result.has(other) }
  }

  claim not is_space(land, Spot { x: top.x, y: top.y + result.size })

  var gap = List<Spot>(), next = top
  while is_chamber(land, next) {
    gap.push(next)
    next = next.below()
  }

  prove every spot: Spot {
    gap.has(spot) == (spot.x == top.x and top.y <= spot.y < next.y)
  }

  // The roof and the floor close it off.
  prove not is_space(land, Spot { x: top.x, y: top.y - 1 }) and not is_space(land, next)

  gap
}

fn deposit(edit land: Hill, current: Flow, tip: Spot, kind: Kind, amount: Int) {
  proved require is_space(land, tip) and kind is :stalactite | :stalagmite
  proved require is_all_held(land)
  proved require if land.cell(tip).kind is :hollow { would_hold(land, tip, kind) }
  claim only_spaces_change(old land, land) and is_all_held(land)
  claim every spot: Spot {
    if land.cell(spot) != (old land).cell(spot) {
      spot == tip and amount != 0 and flow.has_drained(current, tip)
    }
  }

  if amount == 0 or not current.is_dry(tip) { return }
  before = land.cell(tip)
  land.cells.at(tip) = Cell {
    kind: if before.kind is :hollow { kind } else { before.kind },
    stone: min(before.stone + amount, cell.most_dripstone),
  }
}

// The dripstone that has grown so far in this step doesn't change where more may grow.
proof fn suits_as_before(before: Hill, after: Hill, current: Flow) {
  require only_spaces_change(before, after)
  claim every spot: Spot {
    if suits_dripstone(after, current, spot) { suits_dripstone(before, current, spot) }
  }
}
