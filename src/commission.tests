const just_enough = Measures { hall: 200, grotto: 25, trek: 45 }

test "each medal lasts through its own last year" {
  (year, medal) = each(
    (10, Medal.gold),
    (10_000, Medal.gold),
    (10_010, Medal.silver),
    (15_000, Medal.silver),
    (15_010, Medal.bronze),
    (20_000, Medal.bronze),
  )
  now = Standing { year, figures: just_enough, rain: each(Rain.steady, Rain.heavy, Rain.monsoon) }
  expect judge(now) == :won(medal, now)
}

test "missing any one goal keeps it open until year 20,000, and then loses it" {
  (figures, rain, missed) = each(
    (Measures { hall: 199, grotto: 999, trek: 999 }, Rain.monsoon, Goal.hall),
    (Measures { hall: 999, grotto: 24, trek: 999 }, Rain.monsoon, Goal.grotto),
    (Measures { hall: 999, grotto: 999, trek: 44 }, Rain.monsoon, Goal.trek),
    (just_enough, Rain.light, Goal.rain),
    (just_enough, Rain.drought, Goal.rain),
  )
  expect judge(Standing { year: 19_990, figures, rain }) == :unfinished
  last = Standing { year: 20_000, figures, rain }
  expect judge(last) == :lost(last) and Goal.all.filter(goal => not last.meets(goal)) == [missed]
}

test "no cave wins after the last deadline" {
  late = Standing { year: each(20_010, 1_000_000), figures: just_enough, rain: :steady }
  expect judge(late) == :lost(late)
}
