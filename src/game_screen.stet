// Draws a game: the line at the top, the car in the middle, and the platform below it.
import extra/tui { Frame, Style }
import ./game { Game }
import ./grid { Side, car_depth }
import ./page
import ./picture { Mood, Origin, cell_columns, cell_rows }
import ./rider { Rider }
import ./trip { Trip }
import ./wording

// Between the longest line's name with its mark, and the score.
const bookmark_column = 30

const line_row = 1
const floor_row = 5
const platform_row = 15

pub fn draw(edit frame: Frame, game: Game) {
  trip = game.trip
  frame.put(1, 0, trip.line.name, page.bold)
  if game.is_marked() {
    frame.put(3 + trip.line.name.char_count(), 0, wording.mark, page.tip)
  }

  if game.bookmark is some(saved) {
    frame.put(bookmark_column, 0, wording.bookmark(saved.trip), page.plain)
  }

  page.put_right(edit frame, 0, "Score {trip.score()} of {trip.line.full_score()}", page.bold)
  draw_line(edit frame, trip)

  origin = Origin { column: (page.columns - trip.car.length * cell_columns) / 2, row: floor_row }
  picture.draw_car(edit frame, origin, trip.car.floor(), trip.line.doors, trip.car.open_doors)
  if not trip.is_over() { draw_attendant(edit frame, origin, game) }
  draw_crowd(edit frame, origin, game)
  if trip.is_over() { return draw_result(edit frame, game) }

  draw_platform(edit frame, game)
  draw_messages(edit frame, game)
  page.put_keys(edit frame, [
    ("1-9", "who"),
    ("←→", "where"),
    ("A W D", "push"),
    ("Enter", "depart"),
    ("U", "undo"),
    ("T", "tip"),
    ("?", "help"),
  ])
}

fn draw_messages(edit frame: Frame, game: Game) {
  status = wording.status(game)
  if game.tip is some(tip) {
    promise = wording.promise(tip, game.trip.line.full_score())
    page.put_centered(edit frame, page.rows - 3, wording.tip_step(game.trip, tip.step), page.tip)
    page.put_centered(edit frame, page.rows - 2, promise, page.tip)

    // The status moves to the empty row across the car from the attendant.
    row = row_outside(if game.spot.side is :top { :bottom } else { :top })
    page.put_centered(edit frame, row, status.text, status.style)
  } else {
    page.put_centered(edit frame, page.rows - 3, wording.choice(game), page.plain)
    page.put_centered(edit frame, page.rows - 2, status.text, status.style)
  }
}

fn row_outside(side: Side) -> Int {
  if side is :top { floor_row - 2 } else { floor_row + car_depth * cell_rows + 1 }
}

fn draw_crowd(edit frame: Frame, origin: Origin, game: Game) {
  trip = game.trip
  if game.replay.first() is some(scene) {
    for rider in scene.standing { picture.draw_rider(edit frame, origin, rider, :calm) }
    picture.draw_rider(edit frame, origin, scene.walker, :leaving)
    return
  }

  stuck = if trip.is_over() { trip.car.riders } else { trip.stuck_next() }
  for rider in trip.car.riders {
    picture.draw_rider(edit frame, origin, rider, mood(game, rider, stuck))
  }
}

fn mood(game: Game, rider: Rider, stuck: [Rider]) -> Mood {
  if stuck.has(rider) { return :stuck }
  if game.outcome is :pushed(jostled) and jostled.has(rider) { :jostled } else { :calm }
}

table side_mark(side: Side) -> Str {
  :top    => "↑"
  :bottom => "↓"
}

// Shows each station with the side that it opens, and under those ahead, where its riders are
// going.
fn draw_line(edit frame: Frame, trip: Trip) {
  var column = 1
  for index, station in trip.line.stations {
    if index > 0 {
      frame.put(column, line_row, "──", page.dim)
      column += 2
    }

    name = "{station.name} {station.sides.map(side => side_mark(side)).join("")}"
    label = if index == trip.station { "[{name}]" } else { " {name} " }
    style = if index < trip.station { page.dim } else { picture.stop_style(index) }
    frame.put(column, line_row, label, style)
    if index == trip.station { frame.put(column + 1, line_row + 1, "▲ here", page.bold) }
    if index > trip.station {
      for place, passenger in station.waiting {
        letter = "{picture.stop_letter(passenger.stop)}"
        frame.put(column + 1 + place, line_row + 1, letter, picture.stop_style(passenger.stop))
      }
    }

    column += label.char_count()
  }
}

// Marks the part of the doorway that the next push goes through.
fn draw_attendant(edit frame: Frame, origin: Origin, game: Game) {
  row = row_outside(game.spot.side)
  arrow = if game.spot.side is :top { "▼" } else { "▲" }
  style = if game.chosen() is some(passenger) {
    picture.stop_style(passenger.stop)
  } else {
    Style { reverse: true }
  }

  arrows = arrow.repeat(game.reach() * cell_columns - 4)
  frame.put(origin.column + game.spot.column * cell_columns, row, "◀ {arrows} ▶", style)
}

fn draw_platform(edit frame: Frame, game: Game) {
  trip = game.trip
  frame.put(1, platform_row, "Waiting at {trip.line.stations[trip.station].name}", page.bold)
  pushes = "{trip.pushes_left.with_noun("push", "pushes")} left"
  page.put_right(
    edit frame,
    platform_row,
    pushes,
    if trip.pushes_left < trip.waiting.size { page.bad } else { page.bold },
  )

  frame.put(1, platform_row + 3, `\\ //`, page.plain)
  frame.put(1, platform_row + 4, "nudge", page.plain)
  draw_number(edit frame, 1, 1, 0, game.choice is none)

  var column = 2 + cell_columns
  for who, passenger in trip.waiting {
    kind = passenger.kind
    picture.draw_waiting(edit frame, Origin { column, row: platform_row + 1 }, passenger)
    draw_number(edit frame, column, kind.width, who + 1, game.choice == who)
    column += kind.width * cell_columns + 1
  }
}

// Puts the key that chooses a rider under them.
fn draw_number(edit frame: Frame, column: Int, width: Int, number: Int, is_chosen: Bool) {
  (text, style) = if is_chosen {
    ("[{number}]", Style { reverse: true, bold: true })
  } else {
    (" {number} ", page.dim)
  }

  frame.put(column + (width * cell_columns - 3) / 2, platform_row + 5, text, style)
}

fn draw_result(edit frame: Frame, game: Game) {
  trip = game.trip
  stars = trip.line.stars(trip.score())
  left_behind = trip.left_behind()
  tally = "Carried: {trip.carried.size}    Missed stops: {trip.missed.size}    Left on a platform: {left_behind}"
  page.put_centered(edit frame, platform_row, "End of the line", page.bold)
  if game.is_marked() {
    page.put_centered(
      edit frame,
      platform_row + 2,
      "A run {wording.mark} earns no stars.",
      page.tip,
    )
  } else {
    gold = Style { color: :yellow, bold: true }
    page.put_centered(edit frame, platform_row + 2, wording.stars(stars).trim(), gold)
  }

  page.put_centered(edit frame, platform_row + 3, wording.verdict(stars, left_behind), page.bold)
  page.put_centered(edit frame, platform_row + 5, tally, page.plain)
  page.put_keys(edit frame, [("Enter", "lines"), ("U", "undo"), ("R", "restart"), ("Q", "quit")])
}
