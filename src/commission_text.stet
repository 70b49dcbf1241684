// What the player is told about a commission.
import ./cave
import ./commission { Commission, Goal, Medal, Standing, goals }
import ./hall
import ./measures

pub fn briefing() -> Text {
  """
    Grow a cave that has all of these at once, in steady rain or heavier:

    - a hall of {goals.hall} m²: a dry rectangle at least {hall.min_width} m wide and {hall.min_height} m tall
    - a grotto of {goals.grotto}: dripstones {measures.grotto_distance} m or more from outside
    - a trek of {goals.trek} m: the walk from outside to the farthest dry cell

    Only what a person can walk to counts. It's judged every {cave.years_per_step} years.
    {Medal.all.map(deadline).join(". ")}.
    After that, it's lost. Press space to start the clock.
    """
}

// Each figure against its goal, and then what's pressing.
pub fn progress(now: Standing) -> Text {
  [
    "Hall {now.figures.hall}/{goals.hall} m²{tick(now, :hall)}",
    "Grotto {now.figures.grotto}/{goals.grotto}{tick(now, :grotto)}",
    "Trek {now.figures.trek}/{goals.trek} m{tick(now, :trek)}",
    if now.meets(:rain) { deadline(next_medal(now.year)) } else { "The rain is too light" },
  ].join("  ")
}

fn tick(now: Standing, goal: Goal) -> Str {
  if now.meets(goal) { " ✓" } else { "" }
}

// This year has been judged already, so the next chance is a step away.
fn next_medal(year: Int) -> Medal {
  commission.medal_in(year + cave.years_per_step) else panic("it ends at the last deadline")
}

fn deadline(medal: Medal) -> Text { "{medal.title} by year {medal.last_year.with_commas()}" }

// What a survey shows of the commission.
pub fn banner(order: Commission, now: Standing) -> Text {
  match order {
    :unfinished => progress(now)
    :won(_, _) => summary(order, now)
    :lost(judged) => {
      missed = Goal.all.filter(goal => not judged.meets(goal)).map(goal => goal.words)
      "Commission lost in year {judged.year.with_commas()}. Missed: {missed.join(", ")}"
    }
  }
}

// The line to leave in the terminal. A result has the figures as they were judged.
pub fn summary(order: Commission, now: Standing) -> Text {
  match order {
    :unfinished => "Commission unfinished {year_and_figures(now)}"
    :won(medal, judged) => "Commission won, {medal.name}, {year_and_figures(judged)}"
    :lost(judged) => "Commission lost {year_and_figures(judged)}"
  }
}

fn year_and_figures(standing: Standing) -> Text {
  figures = standing.figures
  "in year {standing.year.with_commas()}: hall {figures.hall.with_commas()} m², "
    + "grotto {figures.grotto.with_commas()}, trek {figures.trek.with_commas()} m"
}
