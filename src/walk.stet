// Where a person can get to from outdoors. A person is two cells tall, and is placed by their feet.
import ./grid { Spot }

pub data Plan {
  // This includes any gorge.
  outdoors: Set<Spot>,
  // The dry, open cells of the cave.
  dry: Set<Spot>,
  // The wet cells of the cave that a person can wade through. They don't count.
  shallow: Set<Spot>,
}

// The rule, in the spec's terms.

spec fn is_clear(plan: Plan, spot: Spot) -> Bool {
  plan.dry.has(spot) or plan.shallow.has(spot) or plan.outdoors.has(spot)
}

spec fn is_tall_enough(plan: Plan, feet: Spot) -> Bool {
  feet.y > 0 and is_clear(plan, feet) and is_clear(plan, Spot { x: feet.x, y: feet.y - 1 })
}

// The person has their head or their feet outdoors.
spec fn is_entrance(plan: Plan, feet: Spot) -> Bool {
  is_tall_enough(plan, feet)
    and (plan.outdoors.has(feet) or plan.outdoors.has(Spot { x: feet.x, y: feet.y - 1 }))
}

spec fn is_step(a: Spot, b: Spot) -> Bool {
  (a.x == b.x and (a.y == b.y + 1 or a.y == b.y - 1))
    or (a.y == b.y and (a.x == b.x + 1 or a.x == b.x - 1))
}

spec data Route { stops: List<Spot> }

// A way from an entrance to `end`, which is tall enough at every step.
spec fn is_route(plan: Plan, route: Route, end: Spot) -> Bool {
  route.stops.size > 0
    and is_entrance(plan, route.stops[0])
    and route.stops[route.stops.size - 1] == end
    and (every i in 0..route.stops.size { is_tall_enough(plan, route.stops[i]) })
    and (every i in 1..route.stops.size { is_step(route.stops[i - 1], route.stops[i]) })
}

spec fn can_reach(plan: Plan, feet: Spot) -> Bool {
  any route: Route { is_route(plan, route, feet) }
}

spec fn covers(feet: Spot, spot: Spot) -> Bool {
  spot.x == feet.x and (spot.y == feet.y or spot.y == feet.y - 1)
}

pub spec fn is_walkable(plan: Plan, spot: Spot) -> Bool {
  plan.dry.has(spot) and any feet: Spot { can_reach(plan, feet) and covers(feet, spot) }
}

// The search.

fn Plan.has_room(self, feet: Spot) -> Bool {
  claim result == is_tall_enough(self, feet)

  feet.y > 0 and @is_passable(feet) and @is_passable(feet.above())
}

fn Plan.is_passable(self, spot: Spot) -> Bool {
  @dry.has(spot) or @outdoors.has(spot) or @shallow.has(spot)
}

// Returns every walkable cell, with its distance.
pub fn walkable_cells(plan: Plan) -> Map<Spot, Int> {
  claim every spot: Spot { result.has(spot) == is_walkable(plan, spot) }

  reached = explore(plan)
  var cells = Map<Spot, Int>()
  for spot in plan.dry {
    if nearest_stand(reached, spot) is some(feet) { cells[spot] = reached[feet] }
  }

  cells
}

// Returns where the feet are at each stop of a shortest route from an entrance to a walkable cell.
pub fn route_to(plan: Plan, spot: Spot) -> List<Spot> {
  reached = explore(plan)
  var feet = nearest_stand(reached, spot) else panic("the cell is walkable")
  var stops: List<Spot> = [feet]
  while reached[feet] > 0 {
    feet = step_back(reached, feet)
    stops.push(feet)
  }

  stops.reversed()
}

fn step_back(reached: Map<Spot, Int>, feet: Spot) -> Spot {
  feet.neighbors().first_where(other => reached.get(other) == reached[feet] - 1)
    else panic("the search came from a neighbor")
}

// Where the person's feet are when they first have their feet in this cell, or their head.
fn nearest_stand(reached: Map<Spot, Int>, spot: Spot) -> Spot? {
  under = spot.below()
  prove covers(spot, spot) and covers(under, spot)  // These are the only two that cover it.
  match (reached.get(spot), reached.get(under)) {
    (some(by_feet), some(by_head)) => if by_head < by_feet { under } else { spot }
    (some(_), none) => spot
    (none, some(_)) => under
    (none, none) => none
  }
}

// Returns every place that the person's feet can get to, with the number of steps that it takes.
fn explore(plan: Plan) -> Map<Spot, Int> {
  claim every feet: Spot { result.has(feet) == can_reach(plan, feet) }

  // A Map keeps its keys in the order that they were added, so it's also the queue.
  var reached = entrances(plan), done: Size = 0
  while done < reached.size {
    invariant every feet, _ in reached { can_reach(plan, feet) }
    invariant every feet: Spot {
      if is_entrance(plan, feet) { reached.has(feet) }
    }

    invariant every i in 0..done { is_explored(plan, reached, reached.key_at(i)) }

    (feet, steps) = (reached.key_at(done), reached.value_at(done))
    step_from(plan, feet, steps, edit reached)
    done += 1
  }

  prove every feet: Spot, route: Route {
    if is_route(plan, route, feet) { reached.has(feet) }
  } by {
    if is_route(plan, route, feet) {
      route_stays_inside(plan, reached, route, feet, route.stops.size - 1)
    }
  }

  reached
}

fn entrances(plan: Plan) -> Map<Spot, Int> {
  claim every feet: Spot { result.has(feet) == is_entrance(plan, feet) }
  claim every feet, _ in result { can_reach(plan, feet) }

  var found = Map<Spot, Int>()
  for spot in plan.outdoors {
    invariant every feet, _ in found { is_entrance(plan, feet) }
    invariant every feet: Spot {
      if is_entrance(plan, feet)
          and not _rest.has(feet)
          and not _rest.has(Spot { x: feet.x, y: feet.y - 1 }) {
        found.has(feet)
      }
    }

    if plan.has_room(spot) { found[spot] = 0 }
    if plan.has_room(spot.below()) { found[spot.below()] = 0 }
  }

  prove every feet, _ in found { is_route(plan, Route { stops: [feet] }, feet) }
  found
}

fn step_from(plan: Plan, feet: Spot, steps: Int, edit reached: Map<Spot, Int>) {
  proved require can_reach(plan, feet)
  claim is_explored(plan, reached, feet)
  claim every other, _ in reached { (old reached).has(other) or can_reach(plan, other) }
  claim every other, _ in old reached { reached.has(other) }
  claim reached.size >= old reached.size
  claim every i in 0..old reached.size { reached.key_at(i) == (old reached).key_at(i) }

  for next in feet.neighbors() {
    if plan.has_room(next) and not reached.has(next) {
      proof one_more_step(plan, feet, next)
      reached[next] = steps + 1
    }
  }
}

// Why the search is exact.

spec fn is_explored(plan: Plan, reached: Map<Spot, Int>, feet: Spot) -> Bool {
  every next: Spot {
    if is_step(feet, next) and is_tall_enough(plan, next) { reached.has(next) }
  }
}

proof fn one_more_step(plan: Plan, feet: Spot, next: Spot) {
  require can_reach(plan, feet), is_step(feet, next), is_tall_enough(plan, next)
  claim can_reach(plan, next)

  prove every route: Route {
    if is_route(plan, route, feet) { can_reach(plan, next) }
  } by {
    if is_route(plan, route, feet) {
      route_reaches(plan, Route { stops: route.stops + [next] }, next)
    }
  }
}

proof fn route_reaches(plan: Plan, route: Route, end: Spot) {
  require is_route(plan, route, end)
  claim can_reach(plan, end)
}

proof fn route_stays_inside(plan: Plan, reached: Map<Spot, Int>, route: Route, end: Spot, at: Int) {
  require is_route(plan, route, end), 0 <= at < route.stops.size
  require reached.has(route.stops[0])
  require every feet, _ in reached { is_explored(plan, reached, feet) }
  claim reached.has(route.stops[at])

  if at > 0 { route_stays_inside(plan, reached, route, end, at - 1) }
}
