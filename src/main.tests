// These tests run the real main on a fake terminal. Time is simulated, so waiting takes no time.
import sockets { FakeSignals }
import system { FakeEnv, FakeLog, FakeStdin, FakeStdout }
import unix { FakeTerminal }
import extra/tui
import ./cave { Cave }
import ./grid { Spot }
import ./reading

with Env = FakeEnv.new(),
  Log = FakeLog.new(),
  Signals = FakeSignals.new(),
  Stdin = FakeStdin { input: [], stays_open: true },
  Stdout, Console = FakeStdout.new(),
  Terminal = FakeTerminal.new()

test "q quits, and the terminal is put back" {
  // If the q were lost, the program would rightly keep running.
  run_as_written()
  Stdin.after(2s, "q")
  expect main() == 0 and Terminal.mode is :normal
  expect Stdout.out.contains("quit")
}

test "the survey of the chosen hill is printed at the end" {
  run_as_written()
  Env.arguments = ["--seed", "7"]
  Stdin.after(1050ms, "q")
  expect main() == 0
  expect Stdout.out.contains("No way in: 0 m² to walk, in hill 7 after 100 years\n0 m deep")
}

test "a seed has to be a whole number that fits" {
  run_as_written()
  Env.arguments = ["--seed", each("-1", "deep", "4294967296")]
  expect main() == 2
}

test "the hill after the largest seed's is hill 0, in free play or a commission" {
  run_as_written()
  is_commission = each(false, true)
  Env.arguments = ["--seed", "4294967295"]
  if is_commission { Env.arguments.push("--commission") }
  Stdin.after(10ms, "\rn\r")
  Stdin.after(50ms, "q")
  shown = last_frame().text().lines()
  expect shown[0].ends_with("in hill 0 after 0 years")
  expect shown[1].contains("Gold by year 10,000") == is_commission
}

test "Ctrl-C isn't a success" {
  run_as_written()
  Stdin.after(1s, "\x03")
  expect main() == 130
}

test "Ctrl-C in a survey prints nothing once the terminal is put back" {
  run_as_written()
  Env.arguments = ["--seed", "11"]
  Stdin.after(50ms, "\r")
  Stdin.after(1s, "\x03")
  expect main() == 130 and Terminal.mode is :normal
  (on_screen, after) = Stdout.out.cut_bytes("\x1b[?1049l")
  expect on_screen.contains("No way in") and after is some(printed) and not printed.contains("m²")
}

test "the terminal is put back after SIGTERM" {
  run_as_written()  // If the signal were lost, the program would rightly keep running.
  Signals.after(1s, :term)
  _ = main()
  expect Terminal.mode is :normal and Signals.exit_signal == :term
}

test "it says so if there's no terminal" {
  Terminal.attached = false
  expect main() == 1 and Log.lines.any(line => line.contains("can't use the terminal"))
}

// Runs the game until it's quit, and returns the last screen that it showed.
fn last_frame() -> tui.Frame {
  expect main() == 0
  var screen = tui.Pane.new(80, 24, 0)
  _ = screen.push(Stdout.out.cut_bytes("\x1b[?1049l").0)
  screen.frame(0)
}

fn last_picture() -> List<List<Char>> {
  last_frame().text().lines()[1..22].map(line => line.pad_end(80).char_list())
}

test "the river is a wave without color, and a blue block with it, even in the next hill" {
  run_as_written()
  (vars, glyphs) = each(
    ([("TERM", "xterm-256color")], "▀▄"),
    ([("TERM", "xterm")], "▀▄"),
    ([("TERM", "xterm-256color"), ("NO_COLOR", "1")], "~≃"),
  )
  Env.vars = Map.of(vars, ((name, value)) => (copy name, copy value))
  Env.arguments = ["--seed", "1"]
  (keys, seed) = each(("", 1), ("\rn", 2))
  Stdin.after(10ms, keys)
  Stdin.after(50ms, "q")
  river_row = Cave.new(seed, 80, 42).land.river_row
  expect glyphs.char_list().has(last_picture()[river_row / 2][79])
}

test "the picture is drawn for the colors that the terminal has" {
  run_as_written()
  (term, color_term, arrow) = each(
    ("xterm", "", tui.Color.numbered(15)),
    ("xterm-256color", "", :numbered(17)),
    ("xterm-256color", "truecolor", :rgb(16, 76, 188)),
  )
  Env.vars["TERM"] = term
  if not color_term.is_empty() { Env.vars["COLORTERM"] = color_term }
  Env.arguments = ["--seed", "11"]
  Stdin.after(50ms, "q")
  expect reading.styles_of(last_frame(), "▼").map(style => style.color) == [arrow, arrow, arrow]
}

test "with NO_COLOR, only stone is drawn as blocks, and the river can still be seen" {
  set_time_limit(120s)
  run_as_written()
  Env.vars = Map.of_pairs([("TERM", "xterm-256color"), ("NO_COLOR", "1")])
  Env.arguments = ["--seed", "1"]
  Stdin.after(50ms, "f")
  Stdin.after(20_050ms, each(" ", "\r"))
  Stdin.after(23s, "q")
  shown = last_picture()
  expect Stdout.out.contains("after 10,000 years")

  var world = Cave.new(1, 80, 42)
  for _ in 0..1000 { world.step() }
  for row, line in shown {
    for x, glyph in line {
      pair = [2 * row, 2 * row + 1].map(y => world.land.cell(Spot { x, y }))
      expect if glyph is '▀' | '▄' | '█' { pair.any(part => part.kind is :rock | :crack | :rubble) }
    }
  }

  for spot in world.land.river() {
    expect shown[spot.y / 2][spot.x] is not ' ' | '▀' | '▄' | '█'
  }
}

test "--commission starts one, paused, and q prints a third line" {
  run_as_written()
  Env.arguments = ["--commission", "--seed", "7"]
  Stdin.after(1050ms, "q")
  expect main() == 0 and Stdout.out.contains("Gold by year 10,000")
  expect Stdout.out.contains("a hall of 200 m²")
  expect Stdout.out.contains("in hill 7 after 0 years")
  expect Stdout.out.ends_with(
    "cut off\nCommission unfinished in year 0: hall 0 m², grotto 0, trek 0 m\n"
  )
}
