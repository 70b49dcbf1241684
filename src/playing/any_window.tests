// No key or size of window breaks the game, or changes the cave.
import ../survey
import ./player { Player, down, left, right, up }

type Input = key(u8) | resize(u8, u8) | wait

const every_key = [
  "1",
  "2",
  "3",
  "\t",
  left,
  right,
  up,
  down,
  "v",
  "u",
  " ",
  "f",
  "\r",
  "n",
  "c",
  "x",
  "é",
]

test "no key or window breaks the game, and no window changes the cave" (
  size: (u8, u8),
  inputs: [Input; 16],
) {
  start = (Int(size.0) / 4, Int(size.1) / 12)
  var player = Player.new(1, start)
  for input in inputs {
    match input {
      :key(choice) => _ = player.press(every_key[choice % every_key.size])
      :wait => _ = player.wait(1)
      :resize(columns, rows) => {
        before = player.cave()
        _ = player.resize((Int(columns) / 4, Int(rows) / 12))
        expect player.cave() == before
      }
    }

    // What's shown is never out of date.
    expect player.game.findings == survey.of(player.game.world.land, player.game.world.current)
  }
}

test "an old cave, with rubble and pillars, can be shown and surveyed in any window" {
  set_time_limit(120s)
  var player = Player.new(2, (40, 17))
  player.game.change_world((edit world) => {
    for step in 1..=1600 {
      world.step()
      if step % 400 == 0 { world.lower_valley() }
    }
  })

  expect player.game.world.roof_falls > 0 and player.screen().contains("┃")
  before = player.cave()
  for keys in ["", "\r"] {
    _ = player.press(keys)
    for size in [(0, 0), (1, 1), (1, 300), (1000, 1), (2, 4), (39, 16), (41, 18), (500, 130)] {
      _ = player.resize(size)
      if not keys.is_empty() { _ = player.wait(5) }
      expect player.cave() == before
    }
  }
}

test "a commission's explanation, goals and survey can be shown in any window" {
  var player = Player.on_commission(1)
  before = player.cave()
  for keys in ["", "x", "\r", "\t"] {
    _ = player.press(keys)
    for size in [(0, 0), (1, 1), (1, 300), (1000, 1), (2, 4), (39, 16), (500, 130)] {
      _ = player.resize(size)
      _ = player.wait(1)
      expect player.cave() == before and player.game.is_briefing == keys.is_empty()
    }
  }
}
