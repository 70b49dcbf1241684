// A line that says what's happening in the hill, and what's worth trying next.
import ./cave { Cave }
import ./survey { Survey }

pub table Advice | words: Str {
  parched        | "With no rain nothing dissolves or drips, and the streamways are dry to walk."
  steer          | "Steer the streams into cracks. Blue water eats rock, and green is saturated."
  wait           | "The busiest cracks are stealing the water. Let them grow taller than a person."
  drain          | "Lower the valley to drain these passages, and start a new level under them."
  connect        | "Crawls, pillars or deep water cut much off. Move a stream, or stop the rain."
  age            | "Drained chambers grow dripstone, and wide roofs fall. Survey before they choke."
}

pub fn for_cave(world: Cave, found: Survey) -> Advice {
  if world.rain is :drought { return :parched }
  if found.open_cells() == 0 { return :steer }

  // A passage that's two metres tall all the way across the hill has about this many cells.
  if found.open_cells() < 2 * world.land.cells.columns { return :wait }
  if 4 * found.wet > found.open_cells() and world.land.can_lower_valley() { return :drain }
  if 2 * found.cut_off > found.walkable.size { :connect } else { :age }
}

test "every line fits on a screen of 80 columns" { expect each(Advice.all).words.size < 80 }

test "it follows the cave from its first cracks until it's drained" {
  set_time_limit(120s)
  var world = Cave.new(1, 60, 36), given = List<Advice>()
  for step in 0..1000 {
    if step % 20 == 0 {
      advice = for_cave(world, survey.of(world.land, world.current))
      if advice is :drain { world.lower_valley() }
      given.push_unique(advice)
    }

    world.step()
  }

  expect given == [:steer, :wait, :drain, :age]
  world.change_rain(-2)
  expect for_cave(world, survey.of(world.land, world.current)) == :parched
}
