// cave [--seed N] [--commission]
//
// Runs the game on the terminal until the player quits, and then prints the survey.
import cli
import io
import screen_io { ScreenIo }
import terminal
import extra/term_ui as ui
import ./app { App }
import ./survey_text
import ./view

// Steer rainwater into limestone, and grow a cave.
data Options {
  seed: u32?,        // play the hill with this number
  commission: Bool,  // grow a cave to order, against the clock
}

Options is cli.Cli { seed as "--seed N" }

// A hill that's picked at random has a number that's short enough to pass on.
const random_seeds = 100_000

// How long the program has to finish after a signal such as SIGTERM.
const time_to_stop = 5s

// Takes over the terminal, runs the view until it ends, and then puts the terminal back.
// Returns how it ended, and the last survey.
fn run_on_screen(seed: u32, is_commission: Bool) -> (ui.Ending, Text) {
  var report = ""
  (ending, received) = terminal.full_screen(time_to_stop, screen => with ScreenIo = screen.io() {
    var game = if is_commission {
      App.new_commission(seed)
    } else {
      view.new_app(seed, screen.size())
    }

    palette = ScreenIo.palette()
    options = ui.Options { uses_mouse: false }
    how = ui.run(edit game, options, (edit draft, edit provider) => {
      with ui.View = edit provider { view.show(edit draft, palette) }
    })

    report = survey_text.report(game)
    how
  })

  // If a signal stopped the program, it exits by that signal once main has returned.
  if received is some(signal) { Signals.exit_with_signal(signal) }
  (ending, report)
}

fn main() -> u8 {
  options = cli.read<Options>("cave") catch e { return cli.report(e) }
  seed = options.seed else u32(Random.below(random_seeds))
  (ending, report) = run_on_screen(seed, options.commission) catch e {
    return io.report(1, "cave: can't use the terminal: {e}")
  }

  if ending is :interrupted { return 130 }  // as a shell reports Ctrl-C
  Console.print(report)
  0
}
