// The top line of the screen while the cave grows.
import extra/tui { Run, Style }
import ./app { App }
import ./cave
import ./wording { Length }

// The walkable area has the color of the survey's light.
pub const lit = Style { color: :yellow, bold: true }

// The size of the cave is the first thing to go, and then the rain's gauge.
pub fn line(game: App, length: Length) -> List<Run> {
  world = game.world
  pace = if game.is_paused { "paused" } else if game.speed is :fast { "fast" } else { "" }
  grade = Int(world.rain)
  gauge = "●".repeat(grade) + "○".repeat(cave.Rain.all.size - 1 - grade) + " "
  size = "Cave {game.findings.open_cells().with_commas()} m²   "
  [
    Run { text: " Year {world.years.with_commas().pad_end(7)} ", style: Style { bold: true } },
    Run { text: pace.pad_end(8), style: Style { color: :yellow } },
    Run { text: "Rain " },
    Run { text: if length is :shortest { "" } else { gauge }, style: Style { color: :cyan } },
    Run { text: world.rain.name.pad_end(9), style: Style { color: :cyan } },
    Run { text: if length is :usual { size } else { "" } },
    Run { text: "Walkable {game.findings.walkable.size.with_commas()} m²", style: lit },
  ]
}

test "the top line has room at 60 columns for the largest cave, after a hundred million years" {
  shown = line(App.new_commission(1), :shortest).map(run => run.text).join("")
  expect shown == " Year 0       paused  Rain steady   Walkable 0 m²"
  expect shown.replace("0      ", "100,000,000").replace("0 m²", "80,000 m²").char_count() <= 60
}
