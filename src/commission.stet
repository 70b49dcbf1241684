// A cave to grow to order: the goals, the medals, and how a cave is judged against them.
import ./cave { Rain }
import ./measures { Measures }

pub const goals = Measures { hall: 200, grotto: 25, trek: 45 }

// The best comes first.
pub table Medal | title: Str | last_year: Int {
  gold          | "Gold"     | 10_000
  silver        | "Silver"   | 15_000
  bronze        | "Bronze"   | 20_000
}

pub table Goal | words: Str {
  hall         | "hall"
  grotto       | "grotto"
  trek         | "trek"
  rain         | "steady rain"
}

// All that a cave is judged by.
pub data Standing { year: Int, figures: Measures, rain: Rain }

// A result keeps the standing that decided it.
pub type Commission = unfinished | won(Medal, Standing) | lost(Standing)

pub fn Standing.meets(self, goal: Goal) -> Bool {
  match goal {
    :hall => @figures.hall >= goals.hall
    :grotto => @figures.grotto >= goals.grotto
    :trek => @figures.trek >= goals.trek
    :rain => @rain.amount >= Rain.steady.amount
  }
}

// The best medal that a win in this year could earn.
pub fn medal_in(year: Int) -> Medal? { Medal.all.first_where(medal => year <= medal.last_year) }

pub fn judge(now: Standing) -> Commission {
  if Goal.all.all(goal => now.meets(goal)) and medal_in(now.year) is some(medal) {
    :won(medal, now)
  } else if now.year >= Medal.bronze.last_year {
    :lost(now)
  } else {
    :unfinished
  }
}
