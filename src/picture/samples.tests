// Games to draw in tests, and what belongs in their pictures, worked out without the picture's
// code.
import colors { ColorSupport }
import extra/tui { Frame }
import ../app { App }
import ../cave
import ../grid { Grid, Spot }
import ../hill { Hill }
import ../picture
import ../sketch { at, jumble }
import ../water_table

// A game with a cave in it, part of which is still flooded.
pub fn grown_game() -> App {
  var game = App.new(2, 40, 14)
  game.change_world((edit world) => {
    for _ in 0..600 { world.step() }
  })

  game
}

pub fn game_in(land: Hill, sink: Spot, rain: cave.Rain) -> App {
  var game = App.new(1, 40, 14)
  game.change_world((edit world) => { world = cave.in_hill(land, sink, rain) })
  game
}

// A game in a hill of any shape, which is 14 by 12 cells.
pub fn jumbled_game(seed: Int) -> App {
  land = jumble(seed)
  sink = water_table.find(land, 0).order.last() else panic("there's a river")
  game_in(land, sink, cave.Rain.all[seed % 5])
}

// The same, in a survey whose light has finished spreading.
pub fn surveyed_jumble(seed: Int) -> App {
  var game = jumbled_game(seed)
  game.start_survey()
  for _ in 0..30 { game.tick() }
  game
}

// The sizes of pictures that have room for a jumble.
pub type Columns = Int where 14 <= it <= 60
pub type Rows = Int where 6 <= it <= 30

pub fn drawn(game: App, size: (Size, Size), palette: ColorSupport) -> Frame {
  var frame = Frame.new(size)
  picture.draw(edit frame, game, palette)
  frame
}

// The cell that belongs in each half character.
pub fn plain_blocks(land: Hill, columns: Size, rows: Size) -> Grid<Spot> {
  grid.filled_by(columns, 2 * rows, half => {
    at(half.x * land.cells.columns / columns, half.y * land.cells.rows / (2 * rows))
  })
}

// What a player has to tell apart. `bedrock` is solid, and under the grass. Without color, things
// that have the same `letter` may look alike.
pub table Thing  | letter: Str {
  grass          | "#"
  bedrock        | "#"
  crack          | "#"
  rubble         | "#"
  full_dripstone | "D"
  water          | "~"
  wet_dripstone  | "~"
  lit            | "L"
  marked         | "X"
  sky            | "."
  other          | "."
}

pub fn thing_at(game: App, spot: Spot) -> Thing {
  (land, found) = (game.world.land, game.findings)
  if game.marked is some(shown) and shown.cells.has(spot) { return :marked }
  if game.mode is :surveying(reach) and found.walkable.get(spot) is some(steps) and steps <= reach {
    return :lit
  }

  is_wet = land.is_river(spot) or game.world.current.is_wet(spot)
  match land.cell(spot).kind {
    :rock => if land.cell(spot.above()).kind is :outdoors { :grass } else { :bedrock }
    :crack => :crack
    :rubble => :rubble
    :stalactite | :stalagmite if land.cell(spot).is_filled() => :full_dripstone
    :stalactite | :stalagmite => if is_wet { :wet_dripstone } else { :other }
    :hollow | :outdoors if is_wet => :water
    :outdoors => :sky
    :hollow => if found.gorge.has(spot) { :sky } else { :other }
  }
}

// The letters of the things in these cells.
pub fn letters_of(game: App, cells: [Spot]) -> Text {
  cells.map(spot => thing_at(game, spot).letter).join("")
}
