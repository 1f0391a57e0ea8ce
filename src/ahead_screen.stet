// Draws the look down the line: each later station, and who waits there.
import extra/tui { Frame }
import ./line { Station }
import ./page
import ./picture
import ./trip { Trip }
import ./wording

// The longest queue takes two rows, below its station's name and above a blank row.
const riders_per_row = 4
const rider_columns = 19
const station_rows = 4

pub fn draw(edit frame: Frame, trip: Trip) {
  page.put_centered(edit frame, 0, "Down the line", page.bold)
  if trip.is_over() {
    page.put_centered(edit frame, 2, "No stations are left.", page.plain)
  }

  next = trip.station + 1
  for offset, station in trip.line.stations[next..] {
    draw_station(edit frame, 2 + offset * station_rows, next + offset, station)
  }

  page.put_keys(edit frame, [("Any key", "back")])
}

fn draw_station(edit frame: Frame, top: Int, index: Size, station: Station) {
  label = " {station.name} "
  sides = if station.sides is [side] { "at the {side.name}" } else { "on both sides" }
  frame.put(1, top, label, picture.stop_style(index))
  frame.put(2 + label.char_count(), top, "opens {sides}", page.bold)
  if station.waiting.is_empty() { frame.put(2, top + 1, "Nobody waits here.", page.dim) }

  for who, passenger in station.waiting {
    column = 2 + who % riders_per_row * rider_columns
    row = top + 1 + who / riders_per_row
    text = "{wording.title(passenger.kind)} to "
    letter = "{picture.stop_letter(passenger.stop)}"
    frame.put(column, row, "{who + 1}", page.dim)
    frame.put(column + 2, row, text, page.plain)
    frame.put(column + 2 + text.char_count(), row, letter, picture.stop_style(passenger.stop))
  }
}
