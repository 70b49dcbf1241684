// A window that's larger than the hill.
import colors { ColorSupport }
import extra/tui
import ../grid { Grid }
import ../paint
import ../reading
import ../sketch { at }
import ./player { Player, winner, winning_result }

// From the top down, each column of a new hill has sky, one band of grass or river, and stone.
fn expect_a_new_hill(halves: Grid<tui.Color>) {
  for x in 0..halves.columns {
    column = List.filled_by(halves.rows, y => halves.at(at(x, y)))
    ground = column.find_where(color => is_ground(color)) else panic("there's a hill")
    expect column[ground..].all(color => is_ground(color))
    expect bands(column, paint.grass) <= 1
    if x == halves.columns - 1 { expect bands(column, paint.still_water) == 1 }
  }
}

// Grass and stone have more red than blue, unlike sky and water. So does a stream's label.
fn is_ground(color: tui.Color) -> Bool {
  color is :rgb(red, _, blue) and red > blue and color != paint.lamplight.color(:true_color)
}

fn bands(column: [tui.Color], wanted: paint.Paint) -> Int {
  column
    .chunks_by(color => color == wanted.color(:true_color))
    .count(band => band[0] == wanted.color(:true_color))
}

test "a commission in a large window has one river, and no grass floats" {
  var player = Player.on_commission(11, each((120, 30), (120, 40)))
  _ = player.press("1")
  expect_a_new_hill(player.colors())
}

test "free play has one river after the window grows, and is as it was when it shrinks back" {
  var player = Player.new(11)
  _ = player.press(" ")
  before = player.frame().runs()
  _ = player.resize((120, 40))
  expect_a_new_hill(player.colors())
  _ = player.resize((80, 24))
  expect player.frame().runs() == before
}

test "a commission has the same result, and its light and marks the same pieces, in any window" {
  set_time_limit(120s)
  var player = winner(each((80, 24), (120, 30), (120, 40), (80, 45), (160, 45), (211, 57)))
  expect player.screen().lines()[1] == " {winning_result}"

  var pieces: List<Int> = [reading.pieces(player.colors(), paint.lamplight.color(:true_color))]
  for _ in 0..4 {
    _ = player.press("\t")
    pieces.push(reading.pieces(player.colors(), paint.mark.color(:true_color)))
  }

  expect pieces == [6, 1, 27, 1, 3]
}

test "at twice the size and without color, the hall's mark is a solid block" {
  set_time_limit(120s)
  var player = winner((160, 45))
  _ = player.press("\t")
  shown = player.glyphs(:no_color)
  for spot in shown.spots().filter(spot => 2 <= spot.y + 1 <= 43) {
    expect (shown.at(spot) == 'X') == (7 <= spot.x + 1 <= 56 and 19 <= spot.y + 1 <= 26)
    expect shown.at(spot) is not '*' | 'x'
  }
}

test "at twice the size, a stream's crack is one line under its arrow, and crosses one level line" {
  var player = Player.on_commission(11, (160, 45))
  _ = player.press("1")
  shown = player.glyphs(each(ColorSupport.true_color, :no_color))
  sink = player.game.world.sink_of(2)
  arrow = at(2 * sink.x, sink.y)
  expect shown.at(arrow.above()) == '3' and shown.at(arrow) == '▼'
  for y in arrow.y + 1..=20 {
    line = [-1, 0, 1, 2].map(by => "{shown.at(at(arrow.x + by, y))}").join("")
    expect line == if y + 1 == 21 { "─┼──" } else { "█│██" }
  }
}

test "without color, no sky shows through the grass of a large picture" {
  var player = Player.on_commission(11, each((120, 30), (120, 40), (211, 57)))
  _ = player.press("1")

  // A new hill has no overhang, so nothing is stone above and air below.
  shown = player.glyphs(:no_color)
  expect shown.spots().all(spot => shown.at(spot) != '▀')
}
