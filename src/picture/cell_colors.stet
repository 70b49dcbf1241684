// The color of each cell.
import ../app { App }
import ../cave
import ../cell
import ../flow
import ../grid { Spot }
import ../hill { Hill }
import ../paint { Paint }
import ../water
import ./scene { has_grass, is_lit, is_open_air, shows_water }

// The survey is made at dusk, and lights just the cells that it counts.
pub fn lit_paint(game: App, spot: Spot) -> Paint {
  if is_lit(game, spot) { paint.lamplight } else { unlit(game, paint_at(game, spot)) }
}

pub fn unlit(game: App, by_day: Paint) -> Paint {
  if game.mode is :growing { by_day } else { by_day.at_dusk() }
}

fn paint_at(game: App, spot: Spot) -> Paint {
  world = game.world
  match world.land.cell(spot).kind {
    :rock => stone_paint(world.land, spot)
    :crack => cracked_paint(game, spot)
    :rubble => paint.rubble.toward(paint.darkness, F64((spot.x + spot.y) % 2) / 4.0)
    :stalactite | :stalagmite => dripstone_paint(game, spot)
    else => space_paint(game, spot)
  }
}

// The water or air in a cell.
pub fn space_paint(game: App, spot: Spot) -> Paint {
  world = game.world
  if shows_water(world, spot) { return water_paint(game, spot) }
  sky = sky_paint(world, spot)
  if is_open_air(game, spot) { sky } else { paint.darkness.mixed_with(sky, daylight(game, spot)) }
}

// Daylight reaches a few metres down a sinkhole, or down a shaft in the floor of a gorge.
fn daylight(game: App, spot: Spot) -> F64 {
  for depth in 1..=4 {
    overhead = spot.moved(0, -depth)
    if is_open_air(game, overhead) { return 1.0 - F64(depth) / 5.0 }
    if not game.world.land.cell(overhead).is_open() { break }
  }

  0.0
}

fn dripstone_paint(game: App, spot: Spot) -> Paint {
  growth = F64(game.world.land.cell(spot).stone) / F64(cell.metre)
  space_paint(game, spot).mixed_with(paint.calcite, 0.9 * growth)
}

pub fn sky_paint(world: cave.Cave, spot: Spot) -> Paint {
  clear = paint.high_sky.toward(paint.low_sky, F64(spot.y) / F64(world.land.cells.rows))
  clear.toward(paint.storm, F64(world.rain.amount) / 7.0)
}

fn stone_paint(land: Hill, spot: Spot) -> Paint {
  if has_grass(land, spot) { return paint.grass }
  paint.hard_rock.toward(paint.soft_rock, land.softness.at(spot) - 0.45)
}

// As a crack widens, its cell takes on the color of what's in it.
fn cracked_paint(game: App, spot: Spot) -> Paint {
  inside = if shows_water(game.world, spot) { paint.still_water } else { paint.darkness }
  openness = F64(game.world.land.width(spot)) / F64(cell.metre)
  stone_paint(game.world.land, spot).toward(inside, 0.8 * openness)
}

// Running water is bright while it's fresh, and dull once it's saturated. Ripples travel down and
// to the right, as most water does.
pub fn water_paint(game: App, spot: Spot) -> Paint {
  passing = game.world.current.passing.at(spot)
  if passing.volume == 0 { return paint.still_water }
  freshness = F64(passing.hunger) / F64(passing.volume * water.solubility)
  running = paint.saturated_water.toward(paint.fresh_water, 1.3 * freshness)
  is_crest = (spot.x + spot.y - game.ticks).floor_mod(6) == 0
  rippled = running.toward(paint.foam, if is_crest { 0.35 } else { 0.0 })
  paint.still_water.toward(rippled, F64(passing.volume) / F64(flow.brook))
}
