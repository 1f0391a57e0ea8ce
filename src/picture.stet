// Draws a car and its riders from above.
import extra/tui { Frame, Style }
import ./grid { Door, Rect }
import ./rider { Kind, Passenger, Rider }

// One cell of the floor, in characters. That's about square on most terminals.
pub const cell_columns = 5
pub const cell_rows = 2

const steel = Style { color: :numbered(245) }
const faint = Style { color: :numbered(240) }
const open_door = Style { color: :green, bold: true }

// Where the floor's top left corner is on the screen.
pub data Origin { column: Int, row: Int }

pub fn draw_car(edit frame: Frame, origin: Origin, floor: Rect, doors: [Door], open_doors: [Door]) {
  columns = floor.width() * cell_columns
  rows = floor.depth() * cell_rows
  wall = "═".repeat(columns)
  frame.put(origin.column - 1, origin.row - 1, "╔{wall}╗", steel)
  frame.put(origin.column - 1, origin.row + rows, "╚{wall}╝", steel)
  for row in 0..rows {
    frame.put(origin.column - 1, origin.row + row, "║{" ".repeat(columns)}║", steel)
    if row % cell_rows == 0 {
      frame.put(origin.column, origin.row + row, "  ·  ".repeat(floor.width()), faint)
    }
  }

  for door in doors {
    column = origin.column + door.left * cell_columns - 1
    row = origin.row + if door.side is :top { -1 } else { rows }
    if open_doors.has(door) {
      frame.put(column, row, "╡          ╞", open_door)
    } else {
      frame.put(column, row, "╡────┤├────╞", steel)
    }
  }
}

const stop_colors: [u8; 6] = [250, 117, 221, 211, 114, 183]

// Each stop has a color, and its letter for those who can't see the color.
pub fn stop_style(stop: Size) -> Style {
  Style { color: :numbered(16), background: :numbered(stop_colors[stop]) }
}

pub fn stop_letter(stop: Size) -> Char { Char(u8(Int('A') + stop)) }

pub type Mood = calm | jostled | stuck | leaving

table face(mood: Mood, is_squeezed: Bool) -> Str {
  :stuck   | _     => "T_T"
  :leaving | _     => "^o^"
  _        | true  => ">_<"
  :jostled | false => "O_o"
  :calm    | false => "^_^"
}

// The left end, the filling and the right end of a rider's top, middle and bottom rows. Coats are
// soft, and luggage has a heavy frame.
table outline(kind: Kind) -> [Str; 3] {
  :commuter           => ["╭─╮", "│ │", "╰─╯"]
  :puffer             => ["(~)", "(~)", "(~)"]
  :parka              => [`{=}`, `{=}`, `{=}`]
  :suitcase or :trunk => ["┏━┓", "┃#┃", "┗━┛"]
  :cello              => ["┏━┓", "┃║┃", "┗━┛"]
}

pub fn draw_rider(edit frame: Frame, origin: Origin, rider: Rider, mood: Mood) {
  column = origin.column + rider.place.left * cell_columns
  top = origin.row + rider.place.top * cell_rows
  bottom = top + rider.place.depth() * cell_rows - 1
  columns = rider.place.width() * cell_columns
  style = stop_style(rider.passenger.stop)
  for row in top..=bottom {
    part = if row == top { 0 } else if row < bottom { 1 } else { 2 }
    ends = outline(rider.passenger.kind)[part].char_list()
    frame.put(column, row, "{ends[0]}{"{ends[1]}".repeat(columns - 2)}{ends[2]}", style)
  }

  middle = column + (columns - 3) / 2
  is_squeezed = rider.is_squeezed(:right) or rider.is_squeezed(:down)
  letter = stop_letter(rider.passenger.stop)
  frame.put(middle, top, face(mood, is_squeezed), style)
  if mood is :stuck {
    alarm = Style { color: :numbered(231), background: :numbered(160), bold: true }
    frame.put(middle, bottom, "!{letter}!", alarm)
  } else {
    frame.put(middle, bottom, " {letter} ", Style { ..style, bold: true })
  }
}

// Draws a passenger at full size, standing at the bottom of a space that's two cells deep.
pub fn draw_waiting(edit frame: Frame, origin: Origin, passenger: Passenger) {
  kind = passenger.kind
  place = Rect { left: 0, top: 2 - kind.depth, right: kind.width, bottom: 2 }
  draw_rider(edit frame, origin, Rider { passenger, place }, :calm)
}
