// The keys that work while the cave grows.
import ./player { Player, down, left, right, up }

test "time passes, goes faster after f, and stops after space" {
  var player = Player.new()
  expect player.wait(3).contains("Year 30 ") and player.screen().contains("Steer the streams")
  expect player.press("f").contains("fast    Rain") and player.wait(2).contains("Year 130 ")
  expect player.press(" ").contains("paused") and player.wait(2).contains("Year 130 ")
  expect not player.press(" f").contains("fast    Rain") and player.wait(1).contains("Year 140 ")
}

test "up and down change the rain, as far as it goes" {
  var player = Player.new()
  expect player.press(up).contains("●●●○ heavy")
  expect player.press(up.repeat(5)).contains("●●●● monsoon")
  expect player.press(down.repeat(9)).contains("○○○○ drought")
}

test "the arrows move just the selected stream" {
  var player = Player.new()
  [first, second, third] = player.game.world.streams
  expect player.press("2" + right + "\t" + left + left + right).contains("3▸")
  expect player.game.world.streams == [first, second + 1, third - 1]
  expect player.press(left.repeat(20) + "1" + left.repeat(20)).contains("◂13▸")
}

test "tab goes round the three streams" {
  var player = Player.new()
  for number in [2, 3, 1] { expect player.press("\t").contains("◂{number}▸") }
}

test "v lowers the valley, even while time stands still" {
  var player = Player.new()
  before = player.game.world.land.river_row
  expect player.press(" ") != player.press("v")
  expect player.game.world.land.river_row == before + 2
}

test "a key that the game doesn't list changes nothing" {
  var player = Player.new()
  (keys, listed) = each(("", "123\tvuf \r\nq"), ("\r", "\t\r\nncq"))
  _ = player.resize((50, 10))
  before = (player.press(keys), player.cave())

  // Esc begins other keys, and Ctrl-C and Ctrl-Z are the terminal's.
  for code in 0..256 {
    key = "{Char(u8(code))}"
    if listed.contains(key) or code is 3 | 26 | 27 { continue }
    expect (player.press(key), player.cave()) == before
  }
}

test "pausing, the speed and the survey leave the cave alone, and then the screen is as it was" {
  set_time_limit(120s)
  var player = Player.on_commission(11)
  _ = player.press("2" + right + up)
  _ = player.run_to(3000)
  expect player.press(" ").lines()[0].ends_with("heavy    Cave 132 m²   Walkable 39 m²")

  (made, shown) = (player.cave(), player.frame().runs())
  for key in "  ff\r\t\t\t\t\t\r\r\x1b".chars {
    _ = player.press("{key}")
    expect player.cave() == made
  }

  expect player.frame().runs() == shown and player.screen().contains("◂2▸")
}
