// The fixed page that every screen is drawn on, and ways to put text on it.
import extra/tui { Frame, Run, Style }

pub const columns = 80
pub const rows = 24

pub const plain = Style {}
pub const bold = Style { bold: true }
pub const dim = Style { dim: true }
pub const good = Style { color: :green, bold: true }
pub const tip = Style { color: :cyan, bold: true }
pub const bad = Style { color: :red, bold: true }

pub fn put_centered(edit page: Frame, row: Int, text: Str, style: Style) {
  page.put((columns - text.char_count()) / 2, row, text, style)
}

pub fn put_right(edit page: Frame, row: Int, text: Str, style: Style) {
  page.put(columns - 1 - text.char_count(), row, text, style)
}

// Lists keys and what they do on the last row.
pub fn put_keys(edit page: Frame, keys: [(Str, Str)]) {
  var runs = List<Run>()
  for (key, action) in keys {
    if not runs.is_empty() { runs.push(Run { text: "   " }) }
    runs.push(Run { text: key, style: bold })
    runs.push(Run { text: " {action}", style: dim })
  }

  page.put_row((columns - runs.sum(run => run.text.char_count())) / 2, rows - 1, runs)
}
