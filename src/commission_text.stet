// What the player is told about a commission.
import ./cave
import ./commission { Goal, Medal, Standing, goals }

// Each figure against its goal, and then what's pressing.
pub fn progress(now: Standing) -> Text {
  [
    "Hall {now.figures.hall}/{goals.hall} m²{tick(now, :hall)}",
    "Grotto {now.figures.grotto}/{goals.grotto}{tick(now, :grotto)}",
    "Trek {now.figures.trek}/{goals.trek} m{tick(now, :trek)}",
    if now.meets(:rain) { deadline(next_medal(now.year)) } else { "The rain is too light" },
  ].join("  ")
}

fn tick(now: Standing, goal: Goal) -> Str {
  if now.meets(goal) { " ✓" } else { "" }
}

// This year has been judged already, so the next chance is a step away.
fn next_medal(year: Int) -> Medal {
  commission.medal_in(year + cave.years_per_step) else panic("it ends at the last deadline")
}

fn deadline(medal: Medal) -> Text { "{medal.title} by year {medal.last_year.with_commas()}" }
