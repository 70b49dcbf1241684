import ./cell { Cell }
import ./sketch { at, hill_of }

// A game with a cave in it, part of which is still flooded.
fn grown_game() -> App {
  var game = App.new(2, 40, 14)
  game.change_world((edit world) => {
    for _ in 0..600 { world.step() }
  })

  game
}

fn game_in(land: Hill, sink: Spot, rain: cave.Rain) -> App {
  var game = App.new(1, 40, 14)
  game.change_world((edit world) => { world = cave.in_hill(land, sink, rain) })
  game
}

// The picture of a pit that's 9 m deep, in a monsoon. It leaves out the floor, which has grass only
// if it was always outdoors.
fn pit_tiles(filling: Str, is_surveying: Bool) -> List<Tile> {
  (sky, floor) = (" ".repeat(filling.size), "#".repeat(filling.size))
  land = hill_of("{sky}    \n" + "#{filling}#1#\n".repeat(9) + "{floor}##1~")
  var game = game_in(land, at(filling.size + 2, 1), :monsoon)
  if is_surveying {
    game.start_survey()
    for _ in 0..10 { game.tick() }
  }

  land.cells.spots().filter(top => top.y % 2 == 0 and top.y < 10).map(top => tile_at(game, top))
}

test "a gorge is drawn just as the outdoors is, with its rain, and a shaft isn't" {
  (width, is_gorge) = each((30, true), (7, true), (6, false))
  is_surveying = each(false, true)
  pit = pit_tiles(".".repeat(width), is_surveying)
  expect (pit == pit_tiles(" ".repeat(width), is_surveying)) == is_gorge
}

test "an open cell is drawn as water just when the survey counts it as wet" {
  game = grown_game()
  land = game.world.land
  open = land.cells.spots().filter(spot => land.cell(spot).is_open())
  watery = open.filter(spot => space_paint(game, spot) == water_paint(game, spot))
  expect watery.size == game.findings.wet and 0 < watery.size < open.size
  expect watery.any(spot => not game.world.current.has_brook(spot))
}

test "a stream is bright blue where it sinks, and duller where it comes out" {
  game = App.new(1, 80, 21)
  outlet = game.world.land.river().max_by(spot => game.world.current.passing.at(spot).volume)
  fresh = water_paint(game, game.world.sink_of(0))
  spent = water_paint(game, outlet else panic("there's a river"))
  expect fresh.blue > 250.0 > spent.blue
}

test "stalactites point down, and stalagmites up" {
  (filling, glyph) = each(
    (Cell { kind: :stalactite, stone: 100_000 }, '▾'),
    (Cell { kind: :stalagmite, stone: 100_000 }, '▴'),
    (Cell { kind: :stalactite, stone: 900_000 }, '▼'),
    (Cell { kind: :stalagmite, stone: 900_000 }, '▲'),
  )
  var land = hill_of(".#\n.~")
  land.cells.at(at(0, 0)) = filling
  expect dripstone_glyph(land, at(0, 0)) == glyph
}

test "each stream's arrow is just above its sink" {
  game = App.new(1, 80, 21)
  var frame = Frame.new((80, 21))
  draw(edit frame, game)
  sink = game.world.sink_of(each(0..3))
  expect frame.text().lines()[sink.y / 2 - 1].char_list()[sink.x] == '▼'
}
