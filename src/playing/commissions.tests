// A commission, from its explanation to its result.
import ../advice
import ../survey_text
import ./player { Player, all_left, down, right, sure_to_win, up, winning_headline, winning_result }

test "c starts a commission afresh in the same hill, as a window of 80 by 24 gives it" {
  var player = Player.new(3, each((80, 24), (120, 40), (50, 16)))
  _ = player.press("vf" + right + up)
  _ = player.wait(1)
  expect player.press("c").contains("Year 50 ") and player.game.commission is none
  expect player.press("\r\tc").contains("hall of 200 m²")
  expect player.press("1").contains("Year 0       paused") and player.game.is_being_judged()
  expect player.cave() == Player.new(3).cave() and player.game.marked is none
}

test "a commission explains its goals and medals until the first key, which acts as usual" {
  var player = Player.on_commission(1)
  if each(false, true) { _ = player.press("\rc") }
  _ = player.resize(each((80, 24), (120, 40)))
  shown = player.wait(3)
  for words in [
    "in steady rain or heavier",
    "hall of 200 m²",
    "grotto of 25",
    "trek of 45 m",
    "Gold by year 10,000. Silver by year 15,000. Bronze by year 20,000.",
  ] {
    expect shown.contains(words)
  }

  (key, effect) = each((up, "heavy"), ("2", "◂2▸"), ("\r", "to walk, in hill"), ("x", "paused"))
  after = player.press(key)
  expect after.contains(effect) and not after.contains("hall of 200")
}

test "a survey doesn't end a commission, and n starts one in the next hill" {
  var player = Player.on_commission(1)
  goals = " Hall 0/200 m²  Grotto 0/25  Trek 0/45 m  Gold by year 10,000"
  expect player.press(" ").lines()[22] == goals and player.wait(2).contains("Year 20 ")
  expect player.press("\r").lines()[1] == goals
  expect player.press("\r").lines()[22] == goals and player.wait(1).contains("Year 30 ")
  _ = player.resize((100, 30))
  expect player.press("\rn").contains(goals) and player.game.is_paused
  expect player.cave() == Player.new(2).cave()
}

test "a cave that's ready in light rain isn't won by a key, but ten years after it" {
  set_time_limit(120s)
  var player = Player.on_commission(7)
  _ = player.press(all_left + "1{right}2{right}3{right}" + up + up)
  _ = player.run_to(6000)
  _ = player.press("vvvv")
  _ = player.run_to(7900)
  _ = player.press(down.repeat(3))
  expect player.run_to(8000).lines()[22]
    == " Hall 230/200 m² ✓  Grotto 28/25 ✓  Trek 50/45 m ✓  The rain is too light"

  _ = player.press(" " + up)
  expect player.wait(3).contains("✓  Gold by year 10,000") and player.game.is_being_judged()
  _ = player.press(" ")
  _ = player.wait(3)
  expect player.game.commission is some(:won(:gold, judged)) and judged.year == 8010
}

test "a win opens the survey, and its result stays when play carries on" {
  set_time_limit(120s)
  (window, is_fast, back) = each(((80, 24), false, "\r"), ((120, 40), true, "\x1b"))
  var player = sure_to_win(window, is_fast)
  _ = player.run_to(7500)
  shown = player.wait(5).lines()
  expect shown[0] == " {winning_headline}" and shown[1] == " {winning_result}"

  _ = player.press(back)
  carried_on = player.wait(2)
  expect carried_on.contains("Year 7,530   paused") and not carried_on.contains("Hall")
  expect carried_on.contains(advice.for_cave(player.game.world, player.game.findings).words)
  _ = player.run_to(21_000)
  expect player.game.mode is :growing and player.press("\r").lines()[1] == " {winning_result}"
  expect survey_text.report(player.game).lines()[2..] == [winning_result]
  expect player.press("n").contains("Hall 0/200") and player.game.seed == 12
}

test "a loss opens the survey with the goals missed, and c tries again" {
  set_time_limit(120s)
  var player = Player.on_commission(1)
  expect player.run_to(30_000).lines()[1]
    == " Commission lost in year 20,000. Missed: hall, grotto, trek"
  expect survey_text.report(player.game).lines()[2..]
    == ["Commission lost in year 20,000: hall 84 m², grotto 1, trek 20 m"]
  _ = player.press("cq")
  expect player.session.has_quit()
  expect survey_text.report(player.game).lines()[2..]
    == ["Commission unfinished in year 0: hall 0 m², grotto 0, trek 0 m"]
}
