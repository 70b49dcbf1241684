// What the player is told about a commission.
import ./cave
import ./commission { Commission, Goal, Medal, Standing, goals }
import ./measures { Measures }

// Each figure against its goal, and then what's pressing.
pub fn progress(now: Standing) -> Text {
  [
    "Hall {now.figures.hall}/{goals.hall} m²{tick(now, :hall)}",
    "Grotto {now.figures.grotto}/{goals.grotto}{tick(now, :grotto)}",
    "Trek {now.figures.trek}/{goals.trek} m{tick(now, :trek)}",
    if now.meets(:rain) { deadline(next_medal(now.year)) } else { "The rain is too light" },
  ].join("  ")
}

fn tick(now: Standing, goal: Goal) -> Str {
  if now.meets(goal) { " ✓" } else { "" }
}

// This year has been judged already, so the next chance is a step away.
fn next_medal(year: Int) -> Medal {
  commission.medal_in(year + cave.years_per_step) else panic("it ends at the last deadline")
}

fn deadline(medal: Medal) -> Text { "{medal.title} by year {medal.last_year.with_commas()}" }

// What a survey shows of the commission.
pub fn banner(order: Commission, now: Standing) -> Text {
  match order {
    :unfinished => progress(now)
    :won(_, _) => summary(order, now)
    :lost(judged) => {
      missed = Goal.all.filter(goal => not judged.meets(goal)).map(goal => goal.words)
      "Commission lost in year {judged.year.with_commas()}. Missed: {missed.join(", ")}"
    }
  }
}

// The line to leave in the terminal. A result has the figures as they were judged.
pub fn summary(order: Commission, now: Standing) -> Text {
  match order {
    :unfinished => "Commission unfinished {year_and_figures(now)}"
    :won(medal, judged) => "Commission won, {medal.name}, {year_and_figures(judged)}"
    :lost(judged) => "Commission lost {year_and_figures(judged)}"
  }
}

fn year_and_figures(standing: Standing) -> Text {
  Measures { hall, grotto, trek } = standing.figures
  figures =
    "hall {hall.with_commas()} m², grotto {grotto.with_commas()}, trek {trek.with_commas()} m"
  "in year {standing.year.with_commas()}: {figures}"
}
