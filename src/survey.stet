// What a surveyor finds in the hill.
import ./flow { Flow }
import ./grid { Spot }
import ./hill { Hill }
import ./walk { Plan }

pub data Survey {
  // The cells that count, each with the number of steps from an entrance.
  walkable: Map<Spot, Int>,
  // The other open cells: those with water in them, and dry ones that nobody can walk to.
  wet: Int,
  out_of_reach: Int,
  // These are about the walkable cells alone.
  depth: Int,
  tallest: Int,
  dripstones: Int,
}

pub fn of(land: Hill, current: Flow) -> Survey {
  var plan = Plan { outdoors: Set(), dry: Set() }, wet = 0
  for spot in land.cells.spots() {
    here = land.cell(spot)
    if here.kind is :outdoors { plan.outdoors.add(spot) }
    if not here.is_open() { continue }
    if current.is_wet(spot) { wet += 1 } else { plan.dry.add(spot) }
  }

  walkable = walk.walkable_cells(plan)
  spots = walkable.keys()
  rows = spots.map(spot => spot.y)
  Survey {
    wet,
    out_of_reach: plan.dry.size - walkable.size,
    depth: if rows.min() is some(top) and rows.max() is some(bottom) {
      bottom - top + 1
    } else {
      0
    },
    tallest: spots.map(spot => height_from(walkable, spot)).max() else 0,
    dripstones: spots.count(spot => land.cell(spot).is_decorated()),
    walkable,
  }
}

// The height of the chamber that has its roof over `top`, or 0 if that isn't the top of one.
fn height_from(walkable: Map<Spot, Int>, top: Spot) -> Int {
  if walkable.has(top.above()) { return 0 }
  var height = 1
  while walkable.has(top.moved(0, height)) { height += 1 }
  height
}

pub fn Survey.open_cells(self) -> Int { @walkable.size + @wet + @out_of_reach }

// The streams grow with a hill's width and height, and so does the cave that's expected of them.
pub fn Survey.verdict(self, land: Hill) -> Str {
  verdict_for(@walkable.size.ceil_div(land.cells.columns + land.cells.rows))
}

table verdict_for(cells_per_metre: Int) -> Str {
  0     => "No way in"
  1     => "A fox's den"
  2..=3 => "A caver's secret"
  4..=5 => "A fine cave"
  6..=8 => "A show cave"
  else  => "A wonder of the world"
}
