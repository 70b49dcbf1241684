// Taking back a v.
import ../app { App }
import ../survey_text
import ./player { Player, down, halfway, right, winner, winning_headline, winning_result }

// The cave, what's walkable, the hall, the grotto and the trek, as a commission's screen gives
// them.
fn figures_on(shown: Str) -> List<Int> {
  labels = ["Cave ", "Walkable ", "Hall ", "Grotto ", "Trek "]
  labels.filter_map(label => shown.cut_text(label).1?.cut(' ').0.cut('/').0.to_int())
}

// Lowers the valley too soon in year 6,000, changes more, and takes it all back 1,000 years later.
fn after_a_mistake() -> Player {
  var player = halfway()
  _ = player.press("vuvvvv")
  expect figures_on(player.run_to(6000)) == [552, 503, 168, 22, 42]
  _ = player.press("v" + down + "1" + right.repeat(3))
  later = player.run_to(7000)
  expect figures_on(later) == [640, 518, 114, 38, 42] and later.contains("heavy")
  _ = player.press("u")
  player
}

test "u takes back a v, and the screen is as it was" {
  set_time_limit(120s)
  var player = halfway()
  before = player.frame().runs()
  expect figures_on(player.screen()) == [501, 273, 104, 0, 80]
  expect figures_on(player.press("v")) == [496, 363, 150, 0, 41]
  _ = player.press("u")
  expect player.frame().runs() == before
}

test "u gives back the years, the rain and the streams, and the commission can still be won" {
  set_time_limit(120s)
  var player = after_a_mistake()
  shown = player.wait(2)
  expect shown.contains("Year 6,000   paused") and shown.contains("monsoon")
  expect player.game.world.streams == [0, 0, 0] and player.game.selected == 0
  expect figures_on(shown) == [552, 503, 168, 22, 42]

  _ = player.press(" ")
  won = player.wait(160).lines()
  expect won[0] == " {winning_headline}"
  expect won[1] == " {winning_result}"
}

test "each u goes back one more v, as far as the first" {
  set_time_limit(120s)
  var player = after_a_mistake()
  steps = [("5,000", 363), ("5,000", 363), ("5,000", 363), ("5,000", 273), ("0", 0), ("0", 0)]
  for (year, walkable) in steps {
    river_row = player.game.world.land.river_row
    shown = player.press("u")
    expect shown.contains("Year {year} ") and shown.contains("Walkable {walkable} m²")
    expect player.game.world.land.river_row == river_row - 2
    expect shown.contains("monsoon") and player.game.world.streams == [0, 0, 0]
  }

  expect player.game.world.land == App.new_commission(11).world.land
  first = (player.screen(), player.cave())
  expect (player.press("u"), player.cave()) == first
}

test "u pauses only if there's a v to take back, and keeps the speed and the chosen stream" {
  var player = Player.new(11)
  _ = player.press("u")
  expect player.wait(2).contains("Year 20 ")
  before = (player.cave(), player.game.world.land.river_row)
  _ = player.press(each("fv", "vf") + "3")
  expect player.wait(30).contains("Year 1,520 ")
  expect player.press("u").contains("◂3▸") and player.wait(2).contains("Year 20      paused")
  expect (player.cave(), player.game.world.land.river_row) == before
  expect player.press(" ").contains("fast    Rain") and player.wait(1).contains("Year 70 ")
}

test "a v that did nothing isn't a step" {
  var player = Player.new(11)
  _ = player.press(" ")
  (before, river_row) = (player.frame().runs(), player.game.world.land.river_row)
  _ = player.press("v".repeat(12))
  expect player.game.world.land.river_row == river_row + 20
  _ = player.press("u")
  expect player.game.world.land.river_row == river_row + 18
  _ = player.press("u".repeat(9))
  expect player.frame().runs() == before
}

test "u does nothing in a survey, and works after it" {
  var player = Player.new()
  before = player.cave()
  surveyed = (player.press("v\r"), player.cave())
  expect (player.press("u"), player.cave()) == surveyed and not player.game.is_paused
  expect player.press("\ru").contains("paused") and player.cave() == before
}

test "a cave that's begun by n or c has nothing to take back" {
  var player = Player.new()
  key = each("n", "c")
  _ = player.press("v\r" + key)
  begun = player.cave()
  _ = player.press("u")
  expect player.cave() == begun and player.game.is_being_judged() == (key == "c")
  expect player.wait(1).contains(if key == "n" { "Year 10 " } else { "Year 0       paused" })
}

test "after a win, u takes the cave back, but the result stays and isn't judged again" {
  set_time_limit(120s)
  var player = winner()
  shown = player.press("\ru")
  expect shown.contains("Year 5,000   paused") and not shown.contains("Hall")
  _ = player.press("v")
  expect player.run_to(8000).contains("Year 8,000 ") and player.game.mode is :growing
  expect player.press("\r").lines()[1] == " {winning_result}"
    and survey_text.report(player.game).lines()[2..] == [winning_result]
}

test "after a loss, u takes the cave back, but the result stays" {
  set_time_limit(120s)
  var player = Player.on_commission(1)
  _ = player.press("v")
  lost = player.run_to(30_000).lines()[1]
  expect lost.starts_with(" Commission lost in year 20,000.")
  expect player.press("\ru").contains("Year 0       paused")
  expect player.press("\r").lines()[1] == lost
}

test "u doesn't bring back a commission's explanation" {
  var player = Player.on_commission(11)
  shown = player.press("vu")
  expect shown.contains("Year 0       paused") and not shown.contains("a hall of")
}
