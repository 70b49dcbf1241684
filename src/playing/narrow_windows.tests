// A window that's too narrow for the words, or for the hill.
import ../commission_text
import ../reading
import ../survey_text
import ../view
import ./player {
  Player, Window, down, halfway, left, right, winner, winning_headline, winning_result,
}

// The top line, the line under the picture, and a survey's banner, where there are rows for them.
fn Player.words_in(edit self, window: Window) -> List<Text> {
  (lines, height) = (@resize(window).lines(), view.picture_rows(window))
  var rows: List<Int> = [0, 1 + height]
  if @game.mode is :surveying(_) and @game.commission is not none and height > 0 { rows.push(1) }
  rows.filter(row => row < window.1).map(row => lines.get(row) else "")
}

// Each line is compared with the same one in a window that has room for it.
fn Player.expect_whole_numbers(edit self) {
  wide = @words_in((200, 12))
  for columns in 1..=82 {
    for rows in [1, 2, 3, 13] {
      for index, line in @words_in((columns, rows)) {
        (shown, whole) = (reading.numbers(line), reading.numbers(wide[index]))
        expect shown.all(number => whole.has(number))
        if line.ends_with("…") { continue }
        expect line == wide[index] or not wide[index].starts_with(line)

        // The top line may leave out the size of the cave, which is its second figure.
        is_without_cave = line.contains("Walkable") and shown == [whole[0], whole[2]]
        expect shown.sorted() == whole.sorted() or is_without_cave
      }
    }
  }
}

test "at 60 columns, the top line and a commission's line give every figure" {
  var player = Player.on_commission(11, (60, 24))
  goals = " Hall 0/200  Grotto 0/25  Trek 0/45  Gold by 10,000"
  lines = player.press("1").lines()
  expect lines[0] == " Year 0       paused  Rain ●●○○ steady   Walkable 0 m²"
  expect lines[21] == goals and player.press("\r").lines()[1] == goals
  expect player.press("\r" + down).lines()[21]
    == " Hall 0/200  Grotto 0/25  Trek 0/45  Rain too light"
}

test "a win's figures are all there at 60 columns, and none is cut in a narrower window" {
  set_time_limit(120s)
  var player = winner()
  (before, printed) = (player.frame().runs(), survey_text.report(player.game))
  result = player.resize((60, 24)).lines()[1]
  expect result.contains("gold") and reading.numbers(result) == ["7,530", "200", "39", "56"]

  whole = reading.numbers(printed)
  for columns in 10..80 {
    lines = player.resize((columns, 24)).lines()
    expect reading.numbers(lines.join("\n")).all(number => whole.has(number))
    expect lines[1].ends_with("…") or reading.numbers(lines[1]) == ["7,530", "200", "39", "56"]
  }

  _ = player.resize((80, 24))
  expect player.frame().runs() == before
  _ = player.resize((45, 24))
  _ = player.press("q")
  expect player.session.has_quit() and survey_text.report(player.game) == printed
  expect printed.ends_with(winning_result)
}

test "a win's result and its top line each take the longest wording that fits" {
  set_time_limit(120s)
  var player = winner()
  for (columns, words) in [
    (71, winning_result),
    (70, "Won gold, year 7,530: hall 200 m², grotto 39, trek 56 m"),
    (56, "Won gold, year 7,530: hall 200 m², grotto 39, trek 56 m"),
    (55, "Won gold in 7,530: hall 200, grotto 39, trek 56"),
    (48, "Won gold in 7,530: hall 200, grotto 39, trek 56"),
    (47, "Won gold in 7,530: hall 200, grotto 39, trek …"),
  ] {
    expect player.resize((columns, 24)).lines()[1] == " {words}"
  }

  for (columns, words) in [
    (58, winning_headline),
    (57, "A fine cave: 583 m² to walk, year 7,530, hill 11"),
    (49, "A fine cave: 583 m² to walk, year 7,530, hill 11"),
    (48, "A fine cave: 583 m², year 7,530, hill 11"),
  ] {
    expect player.resize((columns, 24)).lines()[0] == " {words}"
  }
}

test "no window shows part of a number, and a line that's cut short says so" {
  set_time_limit(120s)
  var player = match each(0..4) {
    0 => winner()
    1 => halfway()
    2 => Player.on_commission(4_294_967_295)
    else => Player.on_commission(4)
  }

  if player.game.seed == 4 { _ = player.run_to(20_000) }
  player.game.resume()
  for keys in ["x", down.repeat(3), "\r", "\t", "\t", "\t", "\t"] {
    _ = player.press(keys)
    player.expect_whole_numbers()
  }
}

test "a commission's explanation covers a line wholly or not at all, and breaks no number" {
  set_time_limit(120s)
  var player = Player.on_commission(11), without = Player.on_commission(11)
  _ = without.press("x")
  whole = reading.numbers(commission_text.briefing())
  (narrowest, widest, tallest) = each((2, 12, 130), (13, 72, 20), (73, 78, 14), (126, 126, 14))
  for columns in narrowest..=widest {
    for rows in 1..=tallest {
      (lines, behind) =
        (player.resize((columns, rows)).lines(), without.resize((columns, rows)).lines())
      var to_come = copy whole
      for row, line in lines {
        if behind.get(row) == line { continue }
        is_all_box = "╭│╰".char_list().has(line.char_list()[0]) and line.char_count() == columns
        expect is_all_box or 1 <= row <= view.picture_rows((columns, rows))
        if not is_all_box or columns > 72 { continue }

        // Its numbers come in their order, though some may be left out.
        for number in reading.numbers(line) {
          expect to_come.has(number)
          to_come.remove_range(0, (to_come.find(number) else never) + 1)
        }
      }
    }
  }
}

test "in a narrow window, every crack has a line under a stream's arrow, in stone that stays put" {
  var player = Player.on_commission(11, each((80, 24), (70, 25), (60, 25), (40, 25)))
  _ = player.press("1" + left.repeat(9))
  first = player.glyphs(:true_color)
  stone = first.spots()
    .filter(spot => "▀▄█".contains("{first.at(spot)}") or reading.is_line(first.at(spot)))
  expect player.game.world.land.sinks.size == 9
  for _ in 0..9 {
    shown = player.glyphs(:true_color)
    label = shown.spots().first_where(spot => shown.at(spot) == '◂') else panic("it has a label")
    arrow = label.moved(1, 1)
    under = [1, 2, 3].map(by => reading.arms(shown.at(arrow.moved(0, by))))
    expect shown.at(arrow) == '▼' and under.any(arms => arms.size >= 2 and arms.has((0, -1)))
    expect stone.all(spot => shown.at(spot) == first.at(spot))
    _ = player.press(right)
  }
}
