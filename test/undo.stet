// Lowers the largest hill's valley as far as it goes in the built program, and takes it all back.
import net
import extra/tui
import ./driver { wait_until }

// Presses a key 90 times. Nothing is drawn until all the keys that are waiting have been handled,
// so it sends a few at a time, and chooses another stream to see when they're done.
fn press_often(terminal: net.Conn, edit screen: tui.Pane, key: Str) {
  for round in 1..=9 {
    stream = round % 3 + 1
    terminal.add("{key.repeat(10)}{stream}".bytes)
    wait_until(terminal, edit screen, text => text.contains("◂{stream}▸"))
  }
}

fn main() {
  child = driver.start(420, 110, has_color: true)
  terminal = Exec.stream(child, :input) else panic("it has no terminal")
  var screen = tui.Pane.new(420, 110, 0)
  wait_until(terminal, edit screen, text => text.contains("Walkable"))

  // The rain changes after the first v, so it's steady again only once that one is taken back.
  terminal.add(" v\x1b[B".bytes)
  wait_until(terminal, edit screen, text => text.contains("●○○○ light"))
  press_often(terminal, edit screen, "v")
  press_often(terminal, edit screen, "u")
  wait_until(terminal, edit screen, text => text.contains("paused  Rain ●●○○ steady"))
  _ = driver.quit(child, terminal)
}
