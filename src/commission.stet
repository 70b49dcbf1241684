// A cave to grow to order: the goals, the medals, and how a cave is judged against them.
import ./cave { Rain }
import ./measures { Measures }

pub const goals = Measures { hall: 200, grotto: 25, trek: 45 }

// The best comes first.
pub table Medal | title: Str | last_year: Int {
  gold          | "Gold"     | 10_000
  silver        | "Silver"   | 15_000
  bronze        | "Bronze"   | 20_000
}

pub table Goal | words: Str {
  hall         | "hall"
  grotto       | "grotto"
  trek         | "trek"
  rain         | "steady rain"
}

// All that a cave is judged by.
pub data Standing { year: Int, figures: Measures, rain: Rain }

// A result keeps the standing that decided it.
pub type Commission = unfinished | won(Medal, Standing) | lost(Standing)

pub fn Standing.meets(self, goal: Goal) -> Bool {
  match goal {
    :hall => @figures.hall >= goals.hall
    :grotto => @figures.grotto >= goals.grotto
    :trek => @figures.trek >= goals.trek
    :rain => @rain.amount >= Rain.steady.amount
  }
}

// The best medal that a win in this year could earn.
pub fn medal_in(year: Int) -> Medal? { Medal.all.first_where(medal => year <= medal.last_year) }

pub spec fn goals_hold(now: Standing) -> Bool {
  now.figures.hall >= 200
    and now.figures.grotto >= 25
    and now.figures.trek >= 45
    and now.rain is :steady | :heavy | :monsoon
}

pub fn judge(now: Standing) -> Commission {
  claim match result {
    :won(:gold, judged) => judged == now and goals_hold(now) and now.year <= 10_000
    :won(:silver, judged) => judged == now and goals_hold(now) and 10_000 < now.year <= 15_000
    :won(:bronze, judged) => judged == now and goals_hold(now) and 15_000 < now.year <= 20_000
    :lost(judged) =>
      judged == now and (now.year > 20_000 or (now.year == 20_000 and not goals_hold(now)))
    :unfinished => now.year < 20_000 and not goals_hold(now)
  }

  if Goal.all.all(goal => now.meets(goal)) and medal_in(now.year) is some(medal) {
    :won(medal, now)
  } else if now.year >= Medal.bronze.last_year {
    :lost(now)
  } else {
    :unfinished
  }
}
