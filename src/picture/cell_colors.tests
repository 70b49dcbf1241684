import ./samples { grown_game }

test "a cell of the cave is drawn as water just when the survey counts it as wet" {
  game = grown_game()
  land = game.world.land
  open = land.cells.spots().filter(spot => land.cell(spot).is_open())
  watery = open.filter(spot => space_paint(game, spot) == water_paint(game, spot))
  expect watery.count(spot => not game.findings.gorge.has(spot)) == game.findings.wet
  expect 0 < watery.size < open.size
  expect watery.any(spot => not game.world.current.has_brook(spot))
}

test "a stream is bright blue where it sinks, and duller where it comes out" {
  game = App.new(1, 80, 21)
  outlet = game.world.land.river().max_by(spot => game.world.current.passing.at(spot).volume)
  fresh = water_paint(game, game.world.sink_of(0))
  spent = water_paint(game, outlet else panic("there's a river"))
  expect fresh.blue > 250.0 > spent.blue
}
