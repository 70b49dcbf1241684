// What the player is told about a commission.
import ./cave
import ./commission { Commission, Goal, Medal, Standing, goals, medal_in }
import ./hall
import ./measures
import ./wording { Length }

pub fn briefing() -> Text {
  """
    Grow a cave that has all of these at once, in steady rain or heavier:

    - a hall of {goals.hall} m²: a dry rectangle at least {hall.min_width} m wide and {hall.min_height} m tall
    - a grotto of {goals.grotto}: dripstones {measures.grotto_distance} m or more from outside
    - a trek of {goals.trek} m: the walk from outside to the farthest dry cell

    Only what a person can walk to counts. It's judged every {cave.years_per_step} years.
    {Medal.all.map(medal => deadline(medal, :usual)).join(". ")}.
    After that, it's lost. Press space to start the clock.
    """
}

// Each figure against its goal, and then what's pressing.
pub fn progress(now: Standing, length: Length = :usual) -> Text {
  (area, metres, tick) = if length is :usual { (" m²", " m", " ✓") } else { ("", "", "✓") }
  [
    "Hall {now.figures.hall}/{goals.hall}{area}{if_met(now, :hall, tick)}",
    "Grotto {now.figures.grotto}/{goals.grotto}{if_met(now, :grotto, tick)}",
    "Trek {now.figures.trek}/{goals.trek}{metres}{if_met(now, :trek, tick)}",
    if now.meets(:rain) { deadline(next_medal(now.year), length) } else { rain_warning(length) },
  ].join(if length is :shortest { " " } else { "  " })
}

fn if_met(now: Standing, goal: Goal, tick: Str) -> Str {
  if now.meets(goal) { tick } else { "" }
}

fn rain_warning(length: Length) -> Str {
  if length is :usual { "The rain is too light" } else { "Rain too light" }
}

// This year has been judged already, so the next chance is a step away.
fn next_medal(year: Int) -> Medal {
  medal_in(year + cave.years_per_step) else panic("it ends at the last deadline")
}

fn deadline(medal: Medal, length: Length) -> Text {
  year = medal.last_year.with_commas()
  match length {
    :usual => "{medal.title} by year {year}"
    :short => "{medal.title} by {year}"
    :shortest => "{medal.title} {year}"
  }
}

// What a survey shows of the commission.
pub fn banner(commission: Commission, now: Standing, length: Length = :usual) -> Text {
  match commission {
    :unfinished => progress(now, length)
    :won(medal, judged) => match length {
      :usual => summary(commission, now)
      :short => "Won {medal.name}, year {judged.year.with_commas()}: {figures(judged, " m²", " m")}"
      :shortest => "Won {medal.name} in {judged.year.with_commas()}: {figures(judged, "", "")}"
    }
    :lost(judged) => {
      missed = Goal.all.filter(goal => not judged.meets(goal)).map(goal => goal.words)
      opening = match length {
        :usual => "Commission lost in year"
        :short => "Lost in year"
        :shortest => "Lost in"
      }

      "{opening} {judged.year.with_commas()}. Missed: {missed.join(", ")}"
    }
  }
}

// The line to leave in the terminal. A result has the figures as they were judged.
pub fn summary(commission: Commission, now: Standing) -> Text {
  match commission {
    :unfinished => "Commission unfinished {year_and_figures(now)}"
    :won(medal, judged) => "Commission won, {medal.name}, {year_and_figures(judged)}"
    :lost(judged) => "Commission lost {year_and_figures(judged)}"
  }
}

fn year_and_figures(standing: Standing) -> Text {
  "in year {standing.year.with_commas()}: {figures(standing, " m²", " m")}"
}

fn figures(standing: Standing, area: Str, metres: Str) -> Text {
  found = standing.figures
  "hall {found.hall.with_commas()}{area}, grotto {found.grotto.with_commas()}, "
    + "trek {found.trek.with_commas()}{metres}"
}
