// Draws the title, the kinds of rider, and the lines to choose from.
import extra/tui { Frame, Style }
import ./app { App, Entry }
import ./page
import ./picture { Origin }
import ./rider { Kind, Passenger }
import ./wording

const cast_row = 4
const list_row = 13

// Each line has a bar that lights up when it's selected, and any score with tips comes after that.
const bar_column = 14
const bar_width = 51
const with_tips_column = bar_column + bar_width + 1
const name_width = 16

pub fn draw(edit frame: Frame, app: App) {
  page.put_centered(edit frame, 1, "R O O M   F O R   O N E   M O R E   R I D E R", page.bold)
  page.put_centered(
    edit frame,
    2,
    "Coats compress. Suitcases don't. Everyone has a stop.",
    page.dim,
  )
  draw_cast(edit frame)

  for index, entry in app.entries { draw_entry(edit frame, index, entry, index == app.selected) }

  page.put_centered(
    edit frame,
    list_row + app.entries.size + 1,
    app.game().trip.line.blurb,
    page.plain,
  )
  page.put_keys(edit frame, [
    ("↑↓", "choose"),
    ("Enter", "play"),
    ("?", "how to play"),
    ("Q", "quit"),
  ])
}

fn draw_entry(edit frame: Frame, index: Size, entry: Entry, is_selected: Bool) {
  line = entry.game.trip.line
  record = if entry.best is some(best) {
    "{wording.stars(line.stars(best))} {best} of {line.full_score()}"
  } else {
    wording.stars(0)
  }

  row = list_row + index
  text = " {index + 1}  {line.name.pad_end(name_width)}{line.stations.size} stations   {record}"
  frame.put(bar_column, row, text.pad_end(bar_width), Style { reverse: is_selected })
  if entry.listed_with_tips() is some(score) {
    frame.put(with_tips_column, row, "{score} {wording.mark}", page.tip)
  }
}

fn draw_cast(edit frame: Frame) {
  for index, kind in Kind.all {
    column = 2 + index * 13
    picture.draw_waiting(
      edit frame,
      Origin { column, row: cast_row },
      Passenger { kind, stop: index },
    )
    frame.put(column, cast_row + 4, wording.title(kind), page.bold)
    frame.put(column, cast_row + 5, wording.stated_size(kind), page.plain)
    frame.put(column, cast_row + 6, "{kind.fare} points", page.dim)
  }
}
