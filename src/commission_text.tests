import ./cave { Rain }
import ./measures { Measures }
import ./reading

fn standing(year: Int, hall: Int, grotto: Int, trek: Int, rain: Rain = :steady) -> Standing {
  Standing { year, figures: Measures { hall, grotto, trek }, rain }
}

test "just the goals that are met are ticked" {
  expect progress(standing(0, 200, 24, 44))
    .starts_with("Hall 200/200 m² ✓  Grotto 24/25  Trek 44/45 m  G")
  expect progress(standing(0, 199, 25, 44))
    .starts_with("Hall 199/200 m²  Grotto 25/25 ✓  Trek 44/45 m  G")
  expect progress(standing(0, 199, 24, 45))
    .starts_with("Hall 199/200 m²  Grotto 24/25  Trek 45/45 m ✓  G")
}

test "the deadline is that of the best medal that can still be won" {
  (year, words) = each(
    (0, "Gold by year 10,000"),
    (9990, "Gold by year 10,000"),
    (10_000, "Silver by year 15,000"),
    (14_990, "Silver by year 15,000"),
    (15_000, "Bronze by year 20,000"),
    (19_990, "Bronze by year 20,000"),
  )
  expect progress(standing(year, 0, 0, 0)).ends_with(words)
  expect progress(standing(year, 0, 0, 0, each(Rain.drought, Rain.light)))
    .ends_with("m  The rain is too light")
}

test "the line fits 80 columns, with its margin, even if each figure were every cell of the hill" {
  cells = 80 * 42
  expect progress(standing(each(0, 10_000, 15_000), cells, cells, cells, each(Rain.all)))
      .char_count()
    < 80
}

test "a loss names just the goals that were missed when it was judged, and fits 80 columns" {
  (judged, missed) = each(
    (standing(20_000, 200, 24, 45), "grotto"),
    (standing(20_000, 200, 25, 45, :light), "steady rain"),
    (standing(20_000, 0, 0, 0, :drought), "hall, grotto, trek, steady rain"),
  )
  line = banner(:lost(judged), standing(25_000, 999, 99, 99))
  expect line == "Commission lost in year 20,000. Missed: {missed}" and line.char_count() < 80
}

test "a loss has shorter words for a narrow window" {
  (length, opening) = each((Length.short, "Lost in year 20,000"), (:shortest, "Lost in 20,000"))
  judged = standing(20_000, 200, 24, 44)
  expect banner(:lost(judged), judged, length) == "{opening}. Missed: grotto, trek"
}

test "a result has the figures that were judged, and an unfinished one has them as they stand" {
  (judged, now) = (standing(20_000, 1204, 31, 67), standing(19_990, 1, 2, 3))
  figures = "in year 20,000: hall 1,204 m², grotto 31, trek 67 m"
  expect summary(:won(:bronze, judged), now) == "Commission won, bronze, {figures}"
  expect summary(:lost(judged), now) == "Commission lost {figures}"
  expect summary(:unfinished, now)
    == "Commission unfinished in year 19,990: hall 1 m², grotto 2, trek 3 m"
}

test "the shortest wordings keep every figure and tick, and fit 60 columns with their margin" {
  cells = 80 * 42
  now = standing(each(0, 10_000, 15_000), cells, cells, each(0, cells), each(Rain.all))
  judged = Standing { ..now, year: 20_000 }
  missed_all = standing(20_000, 0, 0, 0, :drought)
  commission =
    each(Commission.unfinished, Commission.won(:bronze, judged), Commission.lost(missed_all))
  (usual, line) =
    (banner(commission, now), banner(commission, now, each(Length.short, Length.shortest)))
  expect reading.numbers(line) == reading.numbers(usual) and line.count("✓") == usual.count("✓")
  for word in [
    "Gold",
    "Silver",
    "Bronze",
    "bronze",
    "too light",
    "hall, grotto, trek, steady rain",
  ] {
    expect line.contains(word) == usual.contains(word)
  }

  expect banner(commission, now, :shortest).char_count() < 60
}
