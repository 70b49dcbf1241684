import colors { ColorSupport }
import random
import ../app { App }
import ../cell { Cell }
import ../reading
import ../sketch { at, hill_of, sides }
import ./samples { Columns, Rows, drawn, game_in, plain_blocks }

// Says which spots each spot is joined to.
type Network = Map<Spot, List<Spot>>

// Numbers each spot by its piece, from 1.
fn pieces_of(network: Network) -> Map<Spot, Int> {
  var pieces = Map<Spot, Int>(), count = 0
  for start, _ in network {
    count += Int(not pieces.has(start))
    var edge: List<Spot> = [start]
    while edge.pop() is some(spot) {
      if pieces.has(spot) { continue }
      pieces[spot] = count
      edge.extend(network.get(spot) else panic("a line leads to nothing at {spot}"))
    }
  }

  pieces
}

fn loops_in(network: Network) -> Int {
  joins = network.values().sum(others => others.size) / 2
  joins - network.size + (pieces_of(network).values().max() else 0)
}

// A hill with cracks of any shape and width, which are sealed in rock.
fn cracked_game(seed: Int) -> App {
  var rng = random.new(seed)
  var land = hill_of(" ".repeat(14) + "\n" + "#############~\n".repeat(11))
  share = 0.7 * rng.float()
  for spot in land.cells.spots().filter(spot => spot.x < 12 and spot.y > 1) {
    if rng.chance(share) { land.cells.at(spot) = cell.crack(rng.between(8000, 200_000)) }
  }

  var game = game_in(land, at(13, 1), :drought)
  game.start_survey()
  game
}

test "the lines have the shape of the cracks, with no break, double, rung or false join" (
  seed: u16,
  columns: Columns,
  rows: Rows,
  palette: ColorSupport,
) {
  game = cracked_game(seed)
  land = game.world.land
  cracked = land.cells.spots().filter(spot => land.cell(spot).kind is :crack)
  cracks: Network = Map.of(cracked, spot => (spot, sides(spot).filter(other => cracked.has(other))))

  glyphs = reading.glyphs(drawn(game, (columns, rows), palette), 0, rows)
  lines: Network = Map.of(
    glyphs.spots().filter(spot => reading.is_line(glyphs.at(spot))),
    spot => (spot, reading.arms(glyphs.at(spot)).map(((x, y)) => at(spot.x + x, spot.y + y))),
  )

  // Each arm is met by another.
  for spot, others in lines {
    expect others.all(other => lines.get(other) is some(back) and back.has(spot))
  }

  // Each crack has a line in its block, and each piece of line stands for one piece of crack.
  blocks = plain_blocks(land, columns, rows)
  (crack_pieces, line_pieces) = (pieces_of(cracks), pieces_of(lines))
  var shown = Set<Spot>(), matches = Set<(Int, Int)>()
  for spot, piece in line_pieces {
    here = [0, 1].map(half => blocks.at(at(spot.x, 2 * spot.y + half))).filter(c => cracks.has(c))
    expect not here.is_empty()
    shown.extend(here)
    matches.extend(here.map(crack => (crack_pieces.get(crack) else panic("it's a crack"), piece)))
  }

  expect shown.size == cracks.size
  expect matches.size == Set.of(crack_pieces.values()).size
  expect matches.size == Set.of(line_pieces.values()).size

  // Two rows of cracks that share a character are drawn as one line, which can hide a loop.
  expect loops_in(lines) <= loops_in(cracks)
}

test "an enlarged crack is still one line where it runs between heaps of rubble" {
  (columns, rows, palette) =
    (each(8, 14, 20), each(3..=9), each(ColorSupport.true_color, :no_color))
  var land = hill_of("       \n#######\n#######\n111111~\n#######\n#######")
  for spot in [at(1, 2), at(2, 2), at(2, 4), at(3, 4)] {
    land.cells.at(spot) = Cell { kind: :rubble, stone: cell.metre / 2 }
  }

  var game = game_in(land, at(0, 3), :drought)
  game.start_survey()
  glyphs = reading.glyphs(drawn(game, (columns, rows), palette), 0, rows)
  level = glyphs.spots().filter(spot => reading.arms(glyphs.at(spot)).has((1, 0)))
  blocks = plain_blocks(land, columns, rows)
  expect level.all(spot => spot.y == level[0].y) and blocks.at(at(level[0].x, 0)).x == 0
  for x in level[0].x..columns {
    expect level.has(at(x, level[0].y)) == (blocks.at(at(x, 0)).x < 6)
  }
}
