// Draws a car from above.
import extra/tui { Frame, Style }
import ./grid { Door, Rect }

// One cell of the floor, in characters. That's about square on most terminals.
pub const cell_columns = 5
pub const cell_rows = 2

const steel = Style { color: :numbered(245) }
const faint = Style { color: :numbered(240) }
const open_door = Style { color: :green, bold: true }

// Where the floor's top left corner is on the screen.
pub data Origin { column: Int, row: Int }

pub fn draw_car(edit frame: Frame, origin: Origin, floor: Rect, doors: [Door], open_doors: [Door]) {
  columns = floor.width() * cell_columns
  rows = floor.depth() * cell_rows
  wall = "═".repeat(columns)
  frame.put(origin.column - 1, origin.row - 1, "╔{wall}╗", steel)
  frame.put(origin.column - 1, origin.row + rows, "╚{wall}╝", steel)
  for row in 0..rows {
    frame.put(origin.column - 1, origin.row + row, "║{" ".repeat(columns)}║", steel)
    if row % cell_rows == 0 {
      frame.put(origin.column, origin.row + row, "  ·  ".repeat(floor.width()), faint)
    }
  }

  for door in doors {
    column = origin.column + door.left * cell_columns - 1
    row = origin.row + if door.side is :top { -1 } else { rows }
    if open_doors.has(door) {
      frame.put(column, row, "╡          ╞", open_door)
    } else {
      frame.put(column, row, "╡────┤├────╞", steel)
    }
  }
}
