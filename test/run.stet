// Types into the built program, PROGRAM, on a terminal of its own, and checks what it draws.
import exec
import net
import settings
import tasks
import extra/tui

// Plays the program's output on `screen`, which is a terminal emulator, until its text is wanted.
fn wait_until(terminal: net.Conn, edit screen: tui.Pane, is_wanted: fn(Str) -> Bool) {
  deadline = Clock.monotonic() + 60s
  while not is_wanted(screen.frame(0).text()) {
    output = tasks.limit_waits(10s, () => terminal.next()) catch _ { none }
    if Clock.monotonic() > deadline { panic("it still shows {screen.frame(0).text()}") }
    _ = screen.push(output else panic("it stopped at {screen.frame(0).text()}"))
  }
}

// Plays until the first passages have opened, surveys and marks them, and then begins a commission
// and quits.
fn play(columns: tui.Dimension, rows: tui.Dimension, has_color: Bool = true) {
  program = settings.program("PROGRAM") else panic("PROGRAM isn't set")
  options = exec.Start {
    input: :terminal,
    output: :terminal,
    error: :terminal,
    rows,
    columns,
    settings: [
      exec.EnvVar { name: "TERM", value: "xterm-256color" },
      exec.EnvVar { name: "NO_COLOR", value: if has_color { "" } else { "1" } },
    ],
    input_permit: exec.any_input(),
  }

  :started(child) = exec.start(program, options) else panic("it didn't start")
  terminal = Exec.stream(child, :input) else panic("it has no terminal")
  var screen = tui.Pane.new(columns, rows, 0)
  wait_until(terminal, edit screen, text => text.contains("Walkable"))
  terminal.add("f\x1b[A\x1b[A".bytes)
  wait_until(
    terminal,
    edit screen,
    text => text.contains("monsoon") and not text.contains("Cave 0"),
  )
  if not has_color {
    wait_until(terminal, edit screen, text => text.contains("~~~") or text.contains("≃≃≃"))
  }

  terminal.add("v\r".bytes)
  wait_until(terminal, edit screen, text => text.contains("to walk, in hill"))
  for subject in ["hall", "grotto", "trek", "cut off"] {
    terminal.add("\t".bytes)
    wait_until(terminal, edit screen, text => text.contains("Marked: {subject}"))
  }

  terminal.add("c".bytes)
  wait_until(terminal, edit screen, text => text.contains("a hall of 200 m²"))
  if not has_color {
    // However far a new hill is stretched, none of its stone has air under it.
    terminal.add("1".bytes)
    wait_until(
      terminal,
      edit screen,
      text => not text.contains("a hall of") and text.contains("≈≈≈") and not text.contains("▀"),
    )
  }

  terminal.add("f ".bytes)
  wait_until(
    terminal,
    edit screen,
    text => text.contains("Gold by")
      and text.contains("fast    Rain")
      and not text.contains("Year 0 "),
  )
  terminal.add("q".bytes)

  // Read to the end, since it can't end while the terminal's buffer is full.
  var printed = List<u8>()
  while tasks.limit_waits(10s, () => terminal.next()) is some(output) { printed.extend(output) }
  if not exec.wait_for_end(child) is :exited(0) { panic("it didn't end cleanly") }

  // The game outlives a panic and still exits with 0, but prints it on the way out.
  if printed.contains("Panic") or not printed.contains("Commission unfinished in year") {
    panic("it printed {printed.utf8_lossy()}")
  }
}

fn main() {
  play(80, 24)
  play(420, 110)  // This is larger than the largest hill.
  play(420, 110, has_color: false)
}
