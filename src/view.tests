// A Session runs the view with no terminal.

fn screen(edit session: ui.Session, edit game: App) -> Text {
  session.render((edit provider) => with ui.View = edit provider { show(edit game) }).text()
}

test "the hill fills the screen, even after the window changes" {
  var game = new_app(1, (80, 24)), session = ui.Session.new((80, 24))
  (columns, rows) = each((80, 24), (50, 16), (131, 41))
  session.resize((columns, rows))
  shown = screen(edit session, edit game)
  bottom = shown.lines()[rows - 2]
  expect bottom.char_count() == columns and not bottom.contains(" ")
  expect shown.contains("─") and shown.contains("│") and shown.contains("quit")
}
