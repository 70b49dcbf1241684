// Types into the built program, PROGRAM, on a terminal of its own, and checks what it draws.
import extra/tui
import ./driver { wait_until }

// Plays until the first passages have opened, surveys and marks them, and then begins a commission
// and quits.
fn play(columns: tui.Dimension, rows: tui.Dimension, has_color: Bool = true) {
  child = driver.start(columns, rows, has_color)
  terminal = Exec.stream(child, :input) else panic("it has no terminal")
  var screen = tui.Pane.new(columns, rows, 0)
  wait_until(terminal, edit screen, text => text.contains("Walkable"))
  terminal.add("f\x1b[A\x1b[A".bytes)
  wait_until(
    terminal,
    edit screen,
    text => text.contains("monsoon") and not text.contains("Cave 0"),
  )
  if not has_color {
    wait_until(terminal, edit screen, text => text.contains("~~~") or text.contains("≃≃≃"))
  }

  terminal.add("v\r".bytes)
  wait_until(terminal, edit screen, text => text.contains("to walk, in hill"))
  for subject in ["hall", "grotto", "trek", "cut off"] {
    terminal.add("\t".bytes)
    wait_until(terminal, edit screen, text => text.contains("Marked: {subject}"))
  }

  terminal.add("c".bytes)
  wait_until(terminal, edit screen, text => text.contains("a hall of 200 m²"))
  if not has_color {
    // However far a new hill is stretched, none of its stone has air under it.
    terminal.add("1".bytes)
    wait_until(
      terminal,
      edit screen,
      text => not text.contains("a hall of") and text.contains("≈≈≈") and not text.contains("▀"),
    )
  }

  terminal.add("f ".bytes)
  wait_until(
    terminal,
    edit screen,
    text => text.contains("Gold by")
      and text.contains("fast    Rain")
      and not text.contains("Year 0 "),
  )
  printed = driver.quit(child, terminal)
  if not printed.contains("Commission unfinished in year") {
    panic("it printed {printed.utf8_lossy()}")
  }
}

fn main() {
  play(80, 24)
  play(420, 110)  // This is larger than the largest hill.
  play(420, 110, has_color: false)
}
