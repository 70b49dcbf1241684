// What the player is told about a survey.
import ./app { App }
import ./commission_text
import ./hall
import ./marks { Marks }
import ./measures
import ./survey { Survey }
import ./wording { Length }

// The survey, as text to leave in the terminal.
pub fn report(game: App) -> Text {
  lines = "{headline(game, :usual)}\n{details(game.findings)}"
  commission = game.commission else return lines
  "{lines}\n{commission_text.summary(commission, game.standing())}"
}

// The line over a survey's picture.
pub fn headline(game: App, length: Length) -> Text {
  (found, years) = (game.findings, game.world.years.with_commas())
  opening = "{found.verdict(game.world.land)}: {found.walkable.size.with_commas()} m²"
  match length {
    :usual => "{opening} to walk, in hill {game.seed} after {years} years"
    :short => "{opening} to walk, year {years}, hill {game.seed}"
    :shortest => "{opening}, year {years}, hill {game.seed}"
  }
}

pub fn details(found: Survey) -> Text {
  dripstones = found.dripstones.with_noun("dripstone", "dripstones")
  missed = "{found.wet} m² wet, {found.cut_off} m² cut off"
  "{found.depth} m deep, {found.tallest} m tall, {dripstones}. Left out: {missed}"
}

// The line under a survey's picture.
pub fn caption(game: App) -> Text {
  if game.marked is some(shown) { "Marked: {legend(shown)}" } else { details(game.findings) }
}

fn legend(shown: Marks) -> Text {
  figure = shown.figure.with_commas()
  match shown.subject {
    :hall => "hall {figure} m², the largest room at least {hall.min_width} m wide and {hall.min_height} m tall"
    :grotto =>
      "grotto {figure}, the dripstones that are {measures.grotto_distance} m or more from outside"
    :trek => "trek {figure} m, a shortest route from outside to the farthest cell"
    :cut_off => "cut off {figure} m², the dry cells that nobody can walk to"
  }
}
