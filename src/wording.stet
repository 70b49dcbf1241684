// Fits words to the window, without ever showing part of a number. Each of the game's characters
// takes one column.
import extra/tui { Run }

// The ways to word a line, in the order that they're tried.
pub type Length = usual | short | shortest

// The first wording that fits, or else the last one cut short.
pub fn fit_line(columns: Int, worded: fn(Length) -> List<Run>) -> List<Run> {
  for length in Length.all {
    runs = worded(length)
    if runs.sum(run => run.text.char_count()) <= columns { return runs }
  }

  cut_short(worded(:shortest), columns)
}

pub fn fit_text(columns: Int, worded: fn(Length) -> Text) -> Text {
  text_of(fit_line(columns, length => [Run { text: worded(length) }]))
}

// Returns text that wraps into at most this many columns and rows, with no figure broken in two.
pub fn fit_paragraphs(text: Str, columns: Size, rows: Size) -> Text {
  lines = wrapped(text.lines().map(line => without_wide_figures(line, columns)).join("\n"), columns)
  if lines.size <= rows { return lines.join("") }
  if rows == 0 { return "" }
  last = cut_short([Run { text: "{lines[rows - 1].trim_end()} " }], columns)
  lines[..rows - 1].join("") + text_of(last)
}

pub fn wrapped(text: Str, columns: Size) -> List<Text> {
  tui.wrap([Run { text }], columns).map(runs => text_of(runs))
}

fn without_wide_figures(line: Str, columns: Size) -> Text {
  words = line.split(' ').list()
  words
    .map(word => if is_figure(word) and word.char_count() > columns { "…" } else { word })
    .join(" ")
}

// Ends a line with …, within this many columns.
fn cut_short(runs: [Run], columns: Int) -> List<Run> {
  var kept = List<Run>(), room = place_to_cut(text_of(runs), columns - 1)
  for index, run in runs {
    size = run.text.char_count()
    if size > room or index == runs.size - 1 {
      kept.push(Run { ..run, text: "{first_chars(run.text, room)}…" })
      break
    }

    kept.push(run)
    room -= size
  }

  kept
}

// How many characters to keep. A figure stays only if the space after it does, since one that
// touches the … looks cut even when it isn't.
fn place_to_cut(text: Str, most: Int) -> Int {
  var start = 0
  for word in text.split(' ') {
    end = start + word.char_count()
    if end >= most {
      return if is_figure(word) { start } else { most }
    }

    start = end + 1
  }

  text.char_count()
}

fn is_figure(word: Str) -> Bool { word.char_list().any(glyph => glyph is '0'..='9' | '²') }

fn text_of(runs: [Run]) -> Text { runs.map(run => run.text).join("") }

fn first_chars(text: Str, count: Int) -> Text {
  var start = ""
  for glyph in text.char_list().first_items(max(count, 0)) { start.push_char(glyph) }
  start
}

test "a line is cut anywhere but in a figure, or right after one" {
  (columns, shown) = each(
    (24, "grotto 1,039, hall 20 m²"),
    (23, "grotto 1,039, hall 20 …"),
    (22, "grotto 1,039, hall …"),
    (17, "grotto 1,039, ha…"),
    (15, "grotto 1,039, …"),
    (14, "grotto …"),
    (8, "grotto …"),
    (7, "grotto…"),
    (1, "…"),
  )
  runs: List<Run> = [Run { text: "grotto 1," }, Run { text: "039, hall 20 m²" }]
  expect text_of(fit_line(columns, _ => runs)) == shown
}

test "the longest wording that fits is used" {
  (columns, shown) = each((6, "abcdef"), (5, "abcd"), (3, "xyz"), (2, "x…"))
  expect fit_text(columns, length => ["abcdef", "abcd", "xyz"][Int(length)]) == shown
}

test "paragraphs lose any figure that's wider than a row, and end with … if there are too few rows" {
  (columns, rows, shown) = each(
    (9, 3, "Gold by 10,000.\nOr not"),
    (9, 2, "Gold by 10,000. …"),
    (8, 2, "Gold by …"),
    (6, 3, "Gold by …\nOr not"),
    (6, 0, ""),
  )
  expect fit_paragraphs("Gold by 10,000.\nOr not", columns, rows) == shown
}
