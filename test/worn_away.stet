// Wears a hill away for 300,000 years, which is too long for an ordinary test, and surveys it.
import /src/survey_text
import /src/view

fn main() {
  var game = view.new_app(1, (80, 24))
  game.change_world((edit world) => {
    world.change_rain(2)
    while world.land.can_lower_valley() { world.lower_valley() }
    while world.years < 300_000 { world.step() }
    world.change_rain(-4)
  })

  report = survey_text.report(game)
  Console.print(report)
  if not 380 <= game.findings.walkable.size <= 420 or report.contains("A wonder") {
    panic("it should count about 400 m², but says {report}")
  }
}
