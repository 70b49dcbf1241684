// What the player is told about a commission.
import ./cave
import ./commission { Commission, Goal, Medal, Standing, goals, medal_in }
import ./hall
import ./measures
import ./wording { Length }

// What follows a figure.
table Units | area: Str | distance: Str {
  written   | " m²"     | " m"
  left_out  | ""        | ""
}

pub fn briefing() -> Text {
  """
    Grow a cave that has all of these at once, in steady rain or heavier:

    - a hall of {goals.hall} m²: a dry rectangle at least {hall.min_width} m wide and {hall.min_height} m tall
    - a grotto of {goals.grotto}: dripstones {measures.grotto_distance} m or more from outside
    - a trek of {goals.trek} m: the walk from outside to the farthest dry cell

    Only what a person can walk to counts. It's judged every {cave.years_per_step} years.
    {Medal.all.map(medal => deadline(medal, :usual)).join(". ")}.
    After that, it's lost. Press space to start the clock.
    """
}

// Each figure against its goal, and then what's pressing.
pub fn progress(now: Standing, length: Length = :usual) -> Text {
  (units, tick) = if length is :usual { (Units.written, " ✓") } else { (Units.left_out, "✓") }
  [
    "Hall {now.figures.hall}/{goals.hall}{units.area}{if_met(now, :hall, tick)}",
    "Grotto {now.figures.grotto}/{goals.grotto}{if_met(now, :grotto, tick)}",
    "Trek {now.figures.trek}/{goals.trek}{units.distance}{if_met(now, :trek, tick)}",
    if now.meets(:rain) { deadline(next_medal(now.year), length) } else { rain_warning(length) },
  ].join(if length is :shortest { " " } else { "  " })
}

fn if_met(now: Standing, goal: Goal, tick: Str) -> Str {
  if now.meets(goal) { tick } else { "" }
}

fn rain_warning(length: Length) -> Str {
  if length is :usual { "The rain is too light" } else { "Rain too light" }
}

// This year has been judged already, so the next chance is a step away.
fn next_medal(year: Int) -> Medal {
  medal_in(year + cave.years_per_step) else panic("it ends at the last deadline")
}

fn deadline(medal: Medal, length: Length) -> Text {
  year = medal.last_year.with_commas()
  match length {
    :usual => "{medal.title} by year {year}"
    :short => "{medal.title} by {year}"
    :shortest => "{medal.title} {year}"
  }
}

// What a survey shows of the commission.
pub fn banner(commission: Commission, now: Standing, length: Length = :usual) -> Text {
  units: Units = if length is :shortest { :left_out } else { :written }
  match commission {
    :unfinished => progress(now, length)
    :won(_, judged) => "{outcome(commission, judged, length)}: {figures(judged, units)}"
    :lost(judged) => "{outcome(commission, judged, length)}. Missed: {missed_goals(judged)}"
  }
}

// The line to leave in the terminal. A result has the figures as they were judged.
pub fn summary(commission: Commission, now: Standing) -> Text {
  standing = match commission {
    :unfinished => now
    :won(_, judged) | :lost(judged) => judged
  }

  "{outcome(commission, standing, :usual)}: {figures(standing, :written)}"
}

// How it has turned out, and in which year.
fn outcome(commission: Commission, standing: Standing, length: Length) -> Text {
  year = standing.year.with_commas()
  match (commission, length) {
    (:unfinished, _) => "Commission unfinished in year {year}"
    (:won(medal, _), :usual) => "Commission won, {medal.name}, in year {year}"
    (:won(medal, _), :short) => "Won {medal.name}, year {year}"
    (:won(medal, _), :shortest) => "Won {medal.name} in {year}"
    (:lost(_), :usual) => "Commission lost in year {year}"
    (:lost(_), :short) => "Lost in year {year}"
    (:lost(_), :shortest) => "Lost in {year}"
  }
}

fn figures(standing: Standing, units: Units) -> Text {
  found = standing.figures
  [
    "hall {found.hall.with_commas()}{units.area}",
    "grotto {found.grotto.with_commas()}",
    "trek {found.trek.with_commas()}{units.distance}",
  ].join(", ")
}

fn missed_goals(judged: Standing) -> Text {
  Goal.all.filter(goal => not judged.meets(goal)).map(goal => goal.words).join(", ")
}
