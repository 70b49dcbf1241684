// Where a person can get to from outdoors. A person is two cells tall, and is placed by their feet.
import ./grid { Spot }

pub data Plan {
  // This includes any gorge.
  outdoors: Set<Spot>,
  // The dry, open cells of the cave.
  dry: Set<Spot>,
  // The wet cells of the cave that a person can wade through. They don't count.
  shallow: Set<Spot>,
}

// The rule, in the spec's terms.

spec fn is_clear(plan: Plan, spot: Spot) -> Bool {
  plan.dry.has(spot) or plan.shallow.has(spot) or plan.outdoors.has(spot)
}

spec fn is_tall_enough(plan: Plan, feet: Spot) -> Bool {
  feet.y > 0 and is_clear(plan, feet) and is_clear(plan, Spot { x: feet.x, y: feet.y - 1 })
}

// The person has their head or their feet outdoors.
spec fn is_entrance(plan: Plan, feet: Spot) -> Bool {
  is_tall_enough(plan, feet)
    and (plan.outdoors.has(feet) or plan.outdoors.has(Spot { x: feet.x, y: feet.y - 1 }))
}

spec fn is_step(a: Spot, b: Spot) -> Bool {
  (a.x == b.x and (a.y == b.y + 1 or a.y == b.y - 1))
    or (a.y == b.y and (a.x == b.x + 1 or a.x == b.x - 1))
}

spec data Route { stops: List<Spot> }

// A way from an entrance to `end`, which is tall enough at every step.
spec fn is_route(plan: Plan, route: Route, end: Spot) -> Bool {
  route.stops.size > 0
    and is_entrance(plan, route.stops[0])
    and route.stops[route.stops.size - 1] == end
    and (every i in 0..route.stops.size { is_tall_enough(plan, route.stops[i]) })
    and (every i in 1..route.stops.size { is_step(route.stops[i - 1], route.stops[i]) })
}

spec fn can_reach(plan: Plan, feet: Spot) -> Bool {
  any route: Route { is_route(plan, route, feet) }
}

spec fn covers(feet: Spot, spot: Spot) -> Bool {
  spot.x == feet.x and (spot.y == feet.y or spot.y == feet.y - 1)
}

pub spec fn is_walkable(plan: Plan, spot: Spot) -> Bool {
  plan.dry.has(spot) and any feet: Spot { can_reach(plan, feet) and covers(feet, spot) }
}

// The route brings the person's head or feet into this cell.
spec fn leads_into(plan: Plan, route: Route, spot: Spot) -> Bool {
  route.stops.size > 0
    and is_route(plan, route, route.stops[route.stops.size - 1])
    and covers(route.stops[route.stops.size - 1], spot)
}

pub spec fn takes_at_least(plan: Plan, spot: Spot, steps: Int) -> Bool {
  every route: Route {
    if leads_into(plan, route, spot) { route.stops.size - 1 >= steps }
  }
}

pub spec fn is_distance(plan: Plan, spot: Spot, steps: Int) -> Bool {
  takes_at_least(plan, spot, steps) and any route: Route {
    leads_into(plan, route, spot) and route.stops.size - 1 == steps
  }
}

pub spec fn is_shortest_route(plan: Plan, stops: [Spot], spot: Spot) -> Bool {
  leads_into(plan, Route { stops }, spot) and takes_at_least(plan, spot, stops.size - 1)
}

// The search.

fn Plan.has_room(self, feet: Spot) -> Bool {
  claim result == is_tall_enough(self, feet)

  feet.y > 0 and @is_passable(feet) and @is_passable(feet.above())
}

fn Plan.is_passable(self, spot: Spot) -> Bool {
  @dry.has(spot) or @outdoors.has(spot) or @shallow.has(spot)
}

// Returns every walkable cell, with its distance.
pub fn walkable_cells(plan: Plan) -> Map<Spot, Int> {
  claim every spot: Spot { result.has(spot) == is_walkable(plan, spot) }
  claim every spot, steps in result { is_distance(plan, spot, steps) }

  reached = explore(plan)
  var cells = Map<Spot, Int>()
  for spot in plan.dry {
    if nearest_stand(reached, spot) is some(feet) {
      proof nearest_is_distance(plan, reached, spot, feet)
      cells[spot] = reached[feet]
    }
  }

  cells
}

// Returns where the feet are at each stop of a shortest route from an entrance to a walkable cell.
pub fn route_to(plan: Plan, spot: Spot) -> List<Spot> {
  claim is_shortest_route(plan, result, spot)

  reached = explore(plan)
  var feet = nearest_stand(reached, spot) else panic("the cell is walkable")
  spec end = feet
  proof nearest_is_distance(plan, reached, spot, end)
  var stops: List<Spot> = [feet]
  while reached[feet] > 0 {
    invariant stops.size > 0 and stops[0] == end and stops[stops.size - 1] == feet
    invariant reached.has(feet) and reached[feet] + stops.size - 1 == reached[end]
    invariant every i in 0..stops.size { is_tall_enough(plan, stops[i]) }
    invariant every i in 1..stops.size { is_step(stops[i], stops[i - 1]) }

    feet = step_back(reached, feet)
    stops.push(feet)
  }

  stops.reversed()
}

fn step_back(reached: Map<Spot, Int>, feet: Spot) -> Spot {
  claim is_step(result, feet) and reached.has(result) and reached[result] == reached[feet] - 1

  feet.neighbors().first_where(other => reached.get(other) == reached[feet] - 1)
    else panic("the search came from a neighbor")
}

// Where the person's feet are when they first have their feet in this cell, or their head.
fn nearest_stand(reached: Map<Spot, Int>, spot: Spot) -> Spot? {
  claim if result is some(feet) {
    is_nearest(reached, spot, feet)
  } else {
    every feet, _ in reached { not covers(feet, spot) }
  }

  under = spot.below()
  prove covers(spot, spot) and covers(under, spot)  // These are the only two that cover it.
  match (reached.get(spot), reached.get(under)) {
    (some(by_feet), some(by_head)) => if by_head < by_feet { under } else { spot }
    (some(_), none) => spot
    (none, some(_)) => under
    (none, none) => none
  }
}

// Returns every place that the person's feet can get to, with the number of steps that it takes.
fn explore(plan: Plan) -> Map<Spot, Int> {
  claim every feet: Spot { result.has(feet) == can_reach(plan, feet) }
  claim has_fewest_steps(plan, result)

  // A Map keeps its keys in the order that they were added, so it's also the queue.
  var reached = entrances(plan), done: Size = 0
  while done < reached.size {
    invariant every feet, _ in reached { can_reach(plan, feet) }
    invariant every feet: Spot {
      if is_entrance(plan, feet) { reached.has(feet) }
    }

    invariant every i in 0..done { is_explored(plan, reached, reached.key_at(i)) }
    invariant every feet, steps in reached { is_reached_in(plan, feet, steps) }
    invariant every feet: Spot {
      if is_entrance(plan, feet) { reached.get(feet) == 0 }
    }

    // The queue is in order of steps, and spans at most one.
    invariant every i in 0..reached.size, j in i..reached.size {
      reached.value_at(i) <= reached.value_at(j)
    }

    invariant every i in done..reached.size, j in i..reached.size {
      reached.value_at(j) <= reached.value_at(i) + 1
    }

    (feet, steps) = (reached.key_at(done), reached.value_at(done))
    step_from(plan, feet, steps, edit reached)
    done += 1
  }

  prove every feet: Spot, route: Route {
    if is_route(plan, route, feet) { reached.has(feet) and reached[feet] <= route.stops.size - 1 }
  } by {
    if is_route(plan, route, feet) {
      route_stays_inside(plan, reached, route, feet, route.stops.size - 1)
    }
  }

  reached
}

fn entrances(plan: Plan) -> Map<Spot, Int> {
  claim every feet: Spot { result.has(feet) == is_entrance(plan, feet) }
  claim every feet, _ in result { can_reach(plan, feet) }
  claim every feet, steps in result { steps == 0 and is_reached_in(plan, feet, steps) }

  var found = Map<Spot, Int>()
  for spot in plan.outdoors {
    invariant every feet, steps in found { steps == 0 and is_entrance(plan, feet) }
    invariant every feet: Spot {
      if is_entrance(plan, feet)
          and not _rest.has(feet)
          and not _rest.has(Spot { x: feet.x, y: feet.y - 1 }) {
        found.has(feet)
      }
    }

    if plan.has_room(spot) { found[spot] = 0 }
    if plan.has_room(spot.below()) { found[spot.below()] = 0 }
  }

  prove every feet, _ in found { is_route(plan, Route { stops: [feet] }, feet) }
  found
}

fn step_from(plan: Plan, feet: Spot, steps: Int, edit reached: Map<Spot, Int>) {
  proved require is_reached_in(plan, feet, steps) and reached.get(feet) == steps
  proved require every _, other_steps in reached { other_steps <= steps + 1 }
  claim is_explored(plan, reached, feet)
  claim every other, _ in reached { (old reached).has(other) or can_reach(plan, other) }
  claim every other, had in old reached { reached.get(other) == had }
  claim every other, got in reached {
    (old reached).has(other) or (got == steps + 1 and is_reached_in(plan, other, got))
  }

  claim every i in 0..reached.size {
    reached.value_at(i) == if i < old reached.size { (old reached).value_at(i) } else { steps + 1 }
  }

  claim reached.size >= old reached.size
  claim every i in 0..old reached.size { reached.key_at(i) == (old reached).key_at(i) }

  for next in feet.neighbors() {
    if plan.has_room(next) and not reached.has(next) {
      proof one_more_step(plan, feet, steps, next)
      reached[next] = steps + 1
    }
  }
}

// Why the search is exact.

spec fn is_explored(plan: Plan, reached: Map<Spot, Int>, feet: Spot) -> Bool {
  every next: Spot {
    if is_step(feet, next) and is_tall_enough(plan, next) {
      reached.has(next) and reached.has(feet) and reached[next] <= reached[feet] + 1
    }
  }
}

spec fn is_reached_in(plan: Plan, feet: Spot, steps: Int) -> Bool {
  any route: Route {
    is_route(plan, route, feet) and route.stops.size - 1 == steps
  }
}

spec fn has_fewest_steps(plan: Plan, reached: Map<Spot, Int>) -> Bool {
  (every feet, steps in reached { is_reached_in(plan, feet, steps) })
    and every feet: Spot, route: Route {
      if is_route(plan, route, feet) { reached.has(feet) and reached[feet] <= route.stops.size - 1 }
    }
}

spec fn is_nearest(reached: Map<Spot, Int>, spot: Spot, feet: Spot) -> Bool {
  reached.has(feet) and covers(feet, spot) and every other, steps in reached {
    if covers(other, spot) { reached[feet] <= steps }
  }
}

proof fn nearest_is_distance(plan: Plan, reached: Map<Spot, Int>, spot: Spot, feet: Spot) {
  require has_fewest_steps(plan, reached), is_nearest(reached, spot, feet)
  claim is_distance(plan, spot, reached[feet])
}

proof fn one_more_step(plan: Plan, feet: Spot, steps: Int, next: Spot) {
  require is_reached_in(plan, feet, steps), is_step(feet, next), is_tall_enough(plan, next)
  claim can_reach(plan, next) and is_reached_in(plan, next, steps + 1)

  prove every route: Route {
    if is_route(plan, route, feet) and route.stops.size - 1 == steps {
      is_reached_in(plan, next, steps + 1)
    }
  } by {
    if is_route(plan, route, feet) {
      route_reaches(plan, Route { stops: route.stops + [next] }, next)
    }
  }
}

proof fn route_reaches(plan: Plan, route: Route, end: Spot) {
  require is_route(plan, route, end)
  claim can_reach(plan, end) and is_reached_in(plan, end, route.stops.size - 1)
}

proof fn route_stays_inside(plan: Plan, reached: Map<Spot, Int>, route: Route, end: Spot, at: Int) {
  require is_route(plan, route, end), 0 <= at < route.stops.size
  require reached.get(route.stops[0]) == 0
  require every feet, _ in reached { is_explored(plan, reached, feet) }
  claim reached.has(route.stops[at]) and reached[route.stops[at]] <= at

  if at > 0 { route_stays_inside(plan, reached, route, end, at - 1) }
}
