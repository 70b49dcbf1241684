// What there is to see in a cell, however it's drawn.
import ../app { App }
import ../cave
import ../grid { Spot }
import ../hill { Hill }

pub fn is_stone(land: Hill, spot: Spot) -> Bool { land.cell(spot).kind is :rock | :crack | :rubble }

pub fn has_grass(land: Hill, spot: Spot) -> Bool {
  land.cell(spot.above()).kind is :outdoors and spot.x < land.cliff[0]
}

// Rubble, and grass by day, make a character of stone a half block, with or without color. In an
// enlarged cell, that would look like a gap.
pub fn has_half_block(game: App, top: Spot, bottom: Spot, is_enlarged: Bool) -> Bool {
  if is_enlarged { return false }
  land = game.world.land
  if land.cell(top).kind is :rubble or land.cell(bottom).kind is :rubble { return true }
  game.mode is :growing and has_grass(land, top)
}

pub fn shows_water(world: cave.Cave, spot: Spot) -> Bool {
  world.land.is_river(spot) or world.current.is_wet(spot)
}

// A gorge is drawn as the outdoors is, so that the player sees the cave being lost.
pub fn is_open_air(game: App, spot: Spot) -> Bool {
  game.world.land.cell(spot).kind is :outdoors or game.findings.gorge.has(spot)
}

pub fn is_lit(game: App, spot: Spot) -> Bool {
  game.mode is :surveying(steps_lit)
    and game.findings.walkable.get(spot) is some(steps)
    and steps <= steps_lit
}

pub fn is_marked(game: App, spot: Spot) -> Bool {
  game.marked is some(shown) and shown.cells.has(spot)
}

// The drops are scattered by a hash of where they were when the game began. A survey has none.
pub fn has_raindrop(game: App, top: Spot, bottom: Spot) -> Bool {
  if game.mode is :surveying(_) { return false }
  scatter = u64.wrap(top.x * 7919 + top.y / 2 - game.ticks) *% 0x9e37_79b9_7f4a_7c15
  chance = ((scatter ^ (scatter >> 29)) *% 0xbf58_476d_1ce4_e5b9) >> 58
  chance < 2 * game.world.rain.amount and is_open_air(game, bottom)
}
