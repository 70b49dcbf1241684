// The survey, with its light and its marks.
import ../marks
import ../measures
import ../paint
import ../survey
import ../survey_text
import ./player { Player, down, up }

// Hill 1 after 7,000 years, with its valley lowered and its rain stopped.
fn with_a_cave() -> Player {
  var player = Player.new()
  player.game.change_world((edit world) => {
    for _ in 0..700 { world.step() }
  })

  _ = player.press("vvv" + down + down)
  player
}

test "the survey stops time, and lights exactly the cells that it counts" {
  set_time_limit(120s)
  var player = with_a_cave()
  count = survey.of(player.game.world.land, player.game.world.current).walkable.size
  expect count > 100 and player.screen().contains("Walkable {count} m²")

  result = "{count} m² to walk, in hill 1 after 7,000 years"
  expect player.press("\r").contains(result) and player.cells_painted(paint.lamplight) < count
  _ = player.press("v" + up)
  expect player.wait(50).contains(result) and player.cells_painted(paint.lamplight) == count
  expect player.press("\r").contains("drought") and player.wait(1).contains("Year 7,010")
}

test "the survey lights no cell of a waterfall or a gorge, though the surveyor passes through them" {
  set_time_limit(120s)
  var player = with_a_cave()
  _ = player.press(up + up + "\r")
  _ = player.wait(50)
  (world, found) = (player.game.world, player.game.findings)
  expect found.wet > 0
    and found.gorge.size > 0
    and player.cells_painted(paint.lamplight) == found.walkable.size
  expect found.walkable.all(
    (spot, _) => not world.current.is_wet(spot) and not found.gorge.has(spot)
  )
}

test "the survey's light spreads even if the game was paused, and Esc goes back" {
  var player = Player.new()
  _ = player.press(" \r")
  _ = player.wait(1)
  expect player.game.mode is :surveying(steps_lit) and steps_lit > 0
  _ = player.press("\x1b")
  expect player.wait(1).contains("paused") and player.game.mode is :growing
}

test "the screen and the printed report give the survey of the cave as it is" {
  set_time_limit(120s)
  var player = with_a_cave()
  found = survey.of(player.game.world.land, player.game.world.current)
  (walkable, open) = (found.walkable.size, found.open_cells())
  expect walkable < open and player.screen().contains("Cave {open} m²   Walkable {walkable} m²")

  lines = [
    "{found.verdict(player.game.world.land)}: {walkable} m² to walk, in hill 1 after 7,000 years",
    survey_text.details(found),
  ]

  shown = player.press("\r")
  expect lines.all(line => shown.contains(line))
    and survey_text.report(player.game) == lines.join("\n")
}

test "tab marks each subject in turn with its figure, and then nothing" {
  set_time_limit(120s)
  var player = with_a_cave()
  unmarked = player.press("\r")
  (world, found) = (player.game.world, player.game.findings)
  figures = measures.of(world.land, found)
  for (subject, words) in [
    (marks.Subject.hall, "hall {figures.hall} m²,"),
    (:grotto, "grotto {figures.grotto},"),
    (:trek, "trek {figures.trek} m,"),
    (:cut_off, "cut off {found.cut_off} m²,"),
  ] {
    line = player.press("\t").lines()[22]
    expect line.starts_with(" Marked: {words}") and not line.contains("…")
    expect player.cells_painted(paint.mark)
      == marks.of(subject, world.land, world.current, found).cells.size
  }

  expect figures.trek > 0 and found.cut_off > 0
  expect player.press("\t") == unmarked and player.cells_painted(paint.mark) == 0
}

test "a figure of 0 is named too, and each survey opens unmarked" {
  var player = Player.new()
  expect player.press("\r").contains("tab mark")
  for words in ["hall 0 m²,", "grotto 0,", "trek 0 m,", "cut off 0 m²,"] {
    expect player.press("\t").contains("Marked: {words}")
  }

  expect player.press("\r").contains("◂1▸") and player.game.marked is none
  expect not player.press("\r").contains("Marked") and player.press("\t").contains("Marked: hall")
}

test "free play has the same figures by Tab, and no result" {
  set_time_limit(120s)
  var player = Player.new()
  _ = player.press("f")
  expect player.run_to(20_000).contains("Year 20,000")
    and not player.press("\r").contains("Commission")
  for words in ["hall 84 m²,", "grotto 1,", "trek 20 m,"] {
    expect player.press("\t").contains("Marked: {words}")
  }

  expect survey_text.report(player.game).lines().size == 2
}

test "n starts the next hill at the window's new size, but only from the survey" {
  var player = Player.new()
  _ = player.wait(2)
  _ = player.resize((100, 30))
  expect player.press("n").contains("Year 20 ") and player.game.world.land.cells.columns == 80
  expect player.press("\rn").contains("Year 0 ") and player.game.seed == 2
  expect (player.game.world.land.cells.columns, player.game.world.land.cells.rows) == (100, 54)
}

test "a cave that's begun by n or c has the normal speed, steady rain and stream 1 chosen" {
  var player = Player.new(11)
  _ = player.press("f3" + up + " \r")
  if each(false, true) {
    expect player.press("c").contains("a hall of 200 m²") and player.game.seed == 11
    _ = player.press(" ")
  } else {
    expect not player.press("n").contains("a hall of") and player.game.seed == 12
  }

  shown = player.wait(2)
  expect shown.starts_with(" Year 20              Rain ●●○○ steady") and shown.contains("◂1▸")
}
