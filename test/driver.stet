// Runs the built program, PROGRAM, on a terminal of its own, for the scripts that type into it.
import exec
import net
import settings
import tasks
import extra/tui

pub fn start(columns: tui.Dimension, rows: tui.Dimension, has_color: Bool) -> exec.Child {
  program = settings.program("PROGRAM") else panic("PROGRAM isn't set")
  options = exec.Start {
    input: :terminal,
    output: :terminal,
    error: :terminal,
    rows,
    columns,
    settings: [
      exec.EnvVar { name: "TERM", value: "xterm-256color" },
      exec.EnvVar { name: "NO_COLOR", value: if has_color { "" } else { "1" } },
    ],
    input_permit: exec.any_input(),
  }

  :started(child) = exec.start(program, options) else panic("it didn't start")
  child
}

// Plays the program's output on `screen`, which is a terminal emulator, until its text is wanted.
pub fn wait_until(terminal: net.Conn, edit screen: tui.Pane, is_wanted: fn(Str) -> Bool) {
  deadline = Clock.monotonic() + 60s
  while not is_wanted(screen.frame(0).text()) {
    output = tasks.limit_waits(10s, () => terminal.next()) catch _ { none }
    if Clock.monotonic() > deadline { panic("it still shows {screen.frame(0).text()}") }
    _ = screen.push(output else panic("it stopped at {screen.frame(0).text()}"))
  }
}

// Returns what it printed.
pub fn quit(child: exec.Child, terminal: net.Conn) -> List<u8> {
  terminal.add("q".bytes)

  // Read to the end, since it can't end while the terminal's buffer is full.
  var printed = List<u8>()
  while tasks.limit_waits(10s, () => terminal.next()) is some(output) { printed.extend(output) }
  if not exec.wait_for_end(child) is :exited(0) { panic("it didn't end cleanly") }

  // The game outlives a panic and still exits with 0, but prints it on the way out.
  if printed.contains("Panic") { panic("it printed {printed.utf8_lossy()}") }
  printed
}
