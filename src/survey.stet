// What a surveyor finds in the hill.
import ./cell
import ./flow { Flow }
import ./gorge
import ./grid { Spot }
import ./hill { Hill }
import ./walk { Plan }
import ./water_table

pub data Survey {
  // The cells that count, each with its distance: the fewest steps that bring a person's head or
  // feet into it from outside.
  walkable: Map<Spot, Int>,
  // The other cells of the cave: those with water in them, and dry ones that nobody can walk to.
  wet: Int,
  cut_off: Int,
  // These are about the walkable cells alone.
  depth: Int,
  tallest: Int,
  dripstones: Int,
  // The open cells that are no longer cave. They're in none of the figures.
  gorge: Set<Spot>,
}

spec fn is_outside(land: Hill, spot: Spot) -> Bool {
  land.cell(spot).kind is :outdoors or gorge.is_gorge(land, spot)
}

spec fn is_cave(land: Hill, spot: Spot) -> Bool {
  cell.is_open_space(land.cell(spot)) and not gorge.is_gorge(land, spot)
}

// A brook runs through it, but it's no more than half under water.
spec fn is_shallow(current: Flow, spot: Spot) -> Bool {
  flow.carries_a_brook(current, spot) and not water_table.is_over_half_flooded(current.levels, spot)
}

pub spec fn is_plan_of(plan: Plan, land: Hill, current: Flow) -> Bool {
  every spot: Spot {
    plan.outdoors.has(spot) == is_outside(land, spot)
      and plan.dry.has(spot) == (is_cave(land, spot) and not flow.holds_water(current, spot))
      and plan.shallow.has(spot) == (is_cave(land, spot) and is_shallow(current, spot))
  }
}

// Returns the plan, and how many cells of the cave are wet.
fn plan_of(land: Hill, current: Flow, roofless: Set<Spot>) -> (Plan, Int) {
  proved require every spot: Spot { roofless.has(spot) == gorge.is_gorge(land, spot) }
  claim is_plan_of(result.0, land, current)

  var plan = Plan { outdoors: Set(), dry: Set(), shallow: Set() }, wet = 0
  for spot in land.cells.spots() {
    invariant every other: Spot {
      plan.outdoors.has(other) == (not _rest.has(other) and is_outside(land, other))
    }

    invariant every other: Spot {
      plan.dry.has(other)
        == (not _rest.has(other) and is_cave(land, other) and not flow.holds_water(current, other))
    }

    invariant every other: Spot {
      plan.shallow.has(other)
        == (not _rest.has(other) and is_cave(land, other) and is_shallow(current, other))
    }

    here = land.cell(spot)
    if here.kind is :outdoors or (here.is_open() and roofless.has(spot)) {
      plan.outdoors.add(spot)
    } else if here.is_open() and current.is_wet(spot) {
      wet += 1
      if not current.levels.covers(spot) { plan.shallow.add(spot) }
    } else if here.is_open() {
      plan.dry.add(spot)
    }
  }

  (plan, wet)
}

// The plan that the survey walks. A Survey doesn't keep it, since that's copied at every key and
// tick.
pub fn plan_for(land: Hill, current: Flow) -> Plan {
  claim is_plan_of(result, land, current)

  plan_of(land, current, gorge.find(land)).0
}

pub fn of(land: Hill, current: Flow) -> Survey {
  // It counts exactly the dry, open cells, other than gorge, that a person can walk or wade to, and
  // gives each its distance.
  claim any plan: Plan {
    is_plan_of(plan, land, current)
      and (every spot: Spot { result.walkable.has(spot) == walk.is_walkable(plan, spot) })
      and every spot, steps in result.walkable { walk.is_distance(plan, spot, steps) }
  }

  claim every spot: Spot { result.gorge.has(spot) == gorge.is_gorge(land, spot) }

  roofless = gorge.find(land)
  (plan, wet) = plan_of(land, current, roofless)
  walkable = walk.walkable_cells(plan)
  spots = walkable.keys()
  rows = spots.map(spot => spot.y)
  Survey {
    wet,
    cut_off: plan.dry.size - walkable.size,
    depth: if rows.min() is some(top) and rows.max() is some(bottom) {
      bottom - top + 1
    } else {
      0
    },
    tallest: spots.map(spot => height_from(walkable, spot)).max() else 0,
    dripstones: spots.count(spot => land.cell(spot).is_decorated()),
    walkable,
    gorge: roofless,
  }
}

// The height of the chamber that has its roof over `top`, or 0 if that isn't the top of one.
fn height_from(walkable: Map<Spot, Int>, top: Spot) -> Int {
  if walkable.has(top.above()) { return 0 }
  var height = 1
  while walkable.has(top.moved(0, height)) { height += 1 }
  height
}

pub fn Survey.open_cells(self) -> Int { @walkable.size + @wet + @cut_off }

// The streams grow with a hill's width and height, and so does the cave that's expected of them.
pub fn Survey.verdict(self, land: Hill) -> Str {
  verdict_for(@walkable.size.ceil_div(land.cells.columns + land.cells.rows))
}

table verdict_for(cells_per_metre: Int) -> Str {
  0     => "No way in"
  1     => "A fox's den"
  2..=3 => "A caver's secret"
  4..=5 => "A fine cave"
  6..=8 => "A show cave"
  else  => "A wonder of the world"
}
