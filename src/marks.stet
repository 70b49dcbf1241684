// The cells behind a figure of the survey, so that the player can see where it comes from.
import ./flow { Flow }
import ./grid { Spot }
import ./hall
import ./hill { Hill }
import ./measures
import ./survey { Survey }
import ./walk

// These are marked in turn.
pub type Subject = hall | grotto | trek | cut_off

pub data Marks { subject: Subject, cells: Set<Spot>, figure: Int }

// `found` is the survey of this hill and its water.
pub fn of(subject: Subject, land: Hill, current: Flow, found: Survey) -> Marks {
  figures = measures.of(land, found)
  (cells, figure) = match subject {
    :hall => (hall.largest(found.walkable)?.cells() else Set<Spot>(), figures.hall)
    :grotto => (Set.of(measures.grotto(land, found)), figures.grotto)
    :trek => (body_along(trek_route(land, current, found)), figures.trek)
    :cut_off => (cut_off(land, current, found), found.cut_off)
  }

  Marks { subject, cells, figure }
}

// It's empty if no cell counts.
fn trek_route(land: Hill, current: Flow, found: Survey) -> List<Spot> {
  claim if measures.farthest(found) is some(goal) {
    any plan: walk.Plan {
      survey.is_plan_of(plan, land, current) and walk.is_shortest_route(plan, result, goal)
    }
  }

  end = measures.farthest(found) else return []
  walk.route_to(survey.plan_for(land, current), end)
}

// The cells that a person's head and feet pass through.
fn body_along(stops: [Spot]) -> Set<Spot> {
  var cells = Set<Spot>()
  for feet in stops {
    cells.add(feet)
    cells.add(feet.above())
  }

  cells
}

fn cut_off(land: Hill, current: Flow, found: Survey) -> Set<Spot> {
  survey.plan_for(land, current).dry.filter(spot => not found.walkable.has(spot))
}
