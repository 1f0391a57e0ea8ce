// A Session runs the view with no terminal.
import ./app { Overlay }

const up = "\x1b[A"
const right = "\x1b[C"
const left = "\x1b[D"
const escape = "\x1b"
const back_tab = "\x1b[Z"

fn render(edit session: ui.Session, edit app: App) -> Text {
  session.render((edit provider) => with ui.View = edit provider { show(edit app) }).text()
}

// Starts at the menu.
fn screen_after_all(keys: Str) -> Text {
  var app = App.new(), session = ui.Session.new((80, 24))
  session.send_keys(keys, uses_alt: false)
  render(edit session, edit app)
}

// Starts on the first line.
fn screen_after(keys: Str) -> Text { screen_after_all("1{keys}") }

test "a rider boards at the chosen spot, and scores" {
  screen = screen_after("3{right}d")
  expect screen.contains("║               ╰ C ╯║") and screen.contains("Score 10 of 130")
  expect screen.contains("7 pushes left")
}

test "capitals work too, and Tab goes along the queue" {
  expect screen_after("3D") == screen_after("3d")
  expect screen_after("\t\t\t{back_tab}") == screen_after("3")
}

test "the screen says why nobody moved" {
  expect screen_after("aa").contains("not to that side, so nobody moves")
  expect screen_after("wwwww").contains("The crowd can't give that way")
  expect screen_after("0w").contains("Nobody is standing")
  expect first_snow_after("2a0a").contains("The coat just springs back.")
}

test "the ninth push is refused where six were waiting" {
  // One rider boards, and is nudged to and fro across the doorway.
  eight_pushes = "w0d" + "{right}a{left}d".repeat(3)
  expect screen_after(eight_pushes).contains(" 0 pushes left")
  expect not screen_after(eight_pushes).contains("No time")
  expect screen_after("{eight_pushes}2w").contains("No time for another push.")
}

fn first_snow_after(keys: Str) -> Text { screen_after_all("2{keys}") }

test "a puffer coat that's blocked at its side boards anyway, and a parka doesn't" {
  expect first_snow_after("1a1a") == first_snow_after("1a1w")
  expect first_snow_after("1a1a").contains("Score 20 of")
  expect first_snow_after("1a2a").contains("not to that side, so nobody moves")
  expect first_snow_after("1a2a").contains("Score 10 of")
}

test "a rider who is freed at their stop stays aboard, and gets off at the next station" {
  var app = App.new(), session = ui.Session.new((80, 24))
  session.send_keys("21a1w\r0w")
  screen = render(edit session, edit app)
  expect screen.contains("[Birch Hill ↓]") and screen.contains("Score 0 of")
  expect screen.contains("║╰ B ╯               ║") and screen.contains("╚════╡          ╞════╝")

  session.send_keys("\r")
  expect render(edit session, edit app).contains("Score 0 of")
  expect app.game().trip.car.riders.is_empty()
}

test "a rider who is walled in is marked before the train leaves, and then costs points" {
  walled_in = "5a1w1w1w1w"
  expect screen_after(walled_in).contains("!B!")
  expect screen_after(walled_in).contains("1 rider would have no way out at Bank.")
  expect screen_after("{walled_in}\r").contains("0 got off, and 1 missed this stop!")
  expect screen_after("{walled_in}\r").contains("Score 30 of 130")
}

const every_key: List<Text> = [
  "0",
  "1",
  "2",
  "5",
  "9",
  "a",
  "a",
  "w",
  "w",
  "d",
  "d",
  "u",
  "r",
  "t",
  "g",
  "l",
  "b",
  "j",
  "?",
  "é",
  "\r",
  "\t",
  right,
  left,
  up,
  escape,
]

test "no keys break the screen, or move the attendant off an open doorway" (choices: List<u8>) {
  var app = App.new(), session = ui.Session.new((80, 24))
  app.selected = choices.size % app.entries.size
  app.play()
  for choice in choices.first_items(60) {
    session.send_keys(every_key[choice % every_key.size])
    _ = render(edit session, edit app)
    expect app.game().trip.car.is_doorway(app.game().spot, app.game().reach())
  }
}

test "riders walk off a cell at a time, and a key cuts that short" {
  var app = App.new(), session = ui.Session.new((80, 24))
  session.send_keys("15a\r")
  expect render(edit session, edit app).contains("║╭^o^╮  ·  ")
  session.advance(step_time)
  expect render(edit session, edit app).contains("║  ·  ╭^o^╮")
  session.advance(step_time)
  expect render(edit session, edit app).contains("╚════╡╭^o^╮     ╞════╝")
  session.advance(step_time)
  expect render(edit session, edit app) == screen_after("5a\rx")
}

test "the left arrow goes back along the doors, and clears a refusal" {
  expect screen_after_all("4{right}{left}") == screen_after_all("4")
  expect screen_after("aa{left}") == screen_after("a{right}")
  expect screen_after("aa{left}").contains("Nobody would be stuck at Bank.")
}

test "the screen marks the station, the attendant's spot and the key for each rider" {
  rows = first_snow_after("\r2").lines().map(row => "{row.trim_end()}")
  expect rows[1..3] == [
    "  Aspen ↓ ──[Birch Hill ↓]── Cold Spring ↑ ── Deer Park ↑↓",
    "             ▲ here          DDDDD",
  ]

  expect rows[13..15] == [
    "                             ╚════╡          ╞════╝",
    "                                   ◀ ▲▲▲▲▲▲ ▶",
  ]

  expect rows[19..21]
    == [" nudge ╰ C ╯ (~~ D ~~~) ╰ D ╯ ╰ D ╯ ╰ C ╯", "   0     1      [2]       3     4     5"]
}

test "Backspace undoes on a terminal that sends it as Ctrl-H" {
  expect screen_after("a\x08") == screen_after("")
}

fn game_after(keys: Str) -> Game {
  var app = App.new(), session = ui.Session.new((80, 24))
  session.send_keys(keys, uses_alt: false)
  _ = render(edit session, edit app)
  app.game()
}

// Tries each key at a point in a game where no two jobs have the same effect.
fn all_do(keys: [Str], job: fn(edit Game)) -> Bool {
  opening = "5\rw3{right}"
  var expected = game_after(opening)
  job(edit expected)
  keys.all(key => game_after(opening + key) == expected)
}

test "each key for choosing, moving, pushing and undoing works in every form that terminals send" {
  expect all_do([up, "\x1bOA", back_tab, "2"], (edit game) => game.choose(1))
  expect all_do(["\x1b[B", "\x1bOB", "\t", "4"], (edit game) => game.choose(3))
  expect all_do(["0"], (edit game) => game.choose(none))
  expect all_do([left, "\x1bOD"], (edit game) => game.cycle_spot(-1))
  expect all_do([right, "\x1bOC"], (edit game) => game.cycle_spot(1))
  expect all_do(["w", "W", "s", "S", " "], (edit game) => game.push(:straight))
  expect all_do(["a", "A"], (edit game) => game.push(:left))
  expect all_do(["d", "D"], (edit game) => game.push(:right))
  expect all_do(["u", "U", "\x7f", "\x08"], (edit game) => game.undo())
  expect all_do(["t", "T"], (edit game) => game.ask_for_tip())
  expect all_do(["r", "R"], (edit game) => game.restart())
  expect all_do(["b", "B"], (edit game) => game.set_bookmark())
}
