// A Session runs the view with no terminal.
import random
import ./app { Overlay }
import ./solutions { perfect_runs }

const up = "\x1b[A"
const right = "\x1b[C"
const left = "\x1b[D"
const escape = "\x1b"
const back_tab = "\x1b[Z"

fn render(edit session: ui.Session, edit app: App) -> Text {
  session.render((edit provider) => with ui.View = edit provider { show(edit app) }).text()
}

// Starts at the menu.
fn screen_after_all(keys: Str) -> Text {
  var app = App.new(), session = ui.Session.new((80, 24))
  session.send_keys(keys, uses_alt: false)
  render(edit session, edit app)
}

// Starts on the first line.
fn screen_after(keys: Str) -> Text { screen_after_all("1{keys}") }

test "a rider boards at the chosen spot, and scores" {
  screen = screen_after("3{right}d")
  expect screen.contains("║               ╰ C ╯║") and screen.contains("Score 10 of 130")
  expect screen.contains("7 pushes left")
}

test "capitals work too, and Tab goes along the queue" {
  expect screen_after("3D") == screen_after("3d")
  expect screen_after("\t\t\t{back_tab}") == screen_after("3")
}

test "the screen says why nobody moved" {
  expect screen_after("aa").contains("not to that side, so nobody moves")
  expect screen_after("wwwww").contains("The crowd can't give that way")
  expect screen_after("0w").contains("Nobody is standing")
  expect first_snow_after("2a0a").contains("The coat just springs back.")
}

test "the ninth push is refused where six were waiting" {
  // One rider boards, and is nudged to and fro across the doorway.
  eight_pushes = "w0d" + "{right}a{left}d".repeat(3)
  expect screen_after(eight_pushes).contains(" 0 pushes left")
  expect not screen_after(eight_pushes).contains("No time")
  expect screen_after("{eight_pushes}2w").contains("No time for another push.")
}

fn first_snow_after(keys: Str) -> Text { screen_after_all("2{keys}") }

test "a puffer coat that's blocked at its side boards anyway, and a parka doesn't" {
  expect first_snow_after("1a1a") == first_snow_after("1a1w")
  expect first_snow_after("1a1a").contains("Score 20 of")
  expect first_snow_after("1a2a").contains("not to that side, so nobody moves")
  expect first_snow_after("1a2a").contains("Score 10 of")
}

test "a rider who is freed at their stop stays aboard, and gets off at the next station" {
  var app = App.new(), session = ui.Session.new((80, 24))
  session.send_keys("21a1w\r0w")
  screen = render(edit session, edit app)
  expect screen.contains("[Birch Hill ↓]") and screen.contains("Score 0 of")
  expect screen.contains("║╰ B ╯               ║") and screen.contains("╚════╡          ╞════╝")

  session.send_keys("\r")
  expect render(edit session, edit app).contains("Score 0 of")
  expect app.game().trip.car.riders.is_empty()
}

test "a rider who is walled in is marked before the train leaves, and then costs points" {
  walled_in = "5a1w1w1w1w"
  expect screen_after(walled_in).contains("!B!")
  expect screen_after(walled_in).contains("1 rider would have no way out at Bank.")
  expect screen_after("{walled_in}\r").contains("0 got off, and 1 missed this stop!")
  expect screen_after("{walled_in}\r").contains("Score 30 of 130")
}

test "a screen of any size can be drawn" (columns: u8, rows: u8) {
  var app = App.new(), session = ui.Session.new((Int(columns), Int(rows)))
  screen = render(edit session, edit app)
  expect screen.contains("Sunday Shuttle") == (columns >= 80 and rows >= 24)
}

test "the menu states each size, and a line that's left is picked up again" {
  expect screen_after_all("").contains("2×2 → 1×1") and screen_after_all("").contains("2×1 rigid")
  expect screen_after_all("\t\r").contains("Waiting at Aspen")
  expect screen_after("a{escape}2w{escape}1") == screen_after("a")
}

test "each kind has its stated size" {
  rows = screen_after_all("").lines().map(row => "{row.trim()}")
  expect rows[8..10] == [
    "Commuter     Puffer coat  Parka        Suitcase     Cello        Trunk",
    "1×1 rigid    2×2 → 1×1    2×2 → 2×1    2×1 rigid    1×2 rigid    2×2 rigid",
  ]
}

test "the end of the line gives a tally, and the menu keeps the best score" {
  run = "www\r\r\r"
  expect screen_after(run).contains("Carried: 3    Missed stops: 0    Left on a platform: 10")
  expect screen_after("{run}w0d") == screen_after("{run}x")  // Any key skips the replay.
  expect screen_after("{run}\r1\r\r\r\r").contains("☆ ☆ ☆  30 of 130")
}

test "two stars blame a missed stop if nobody was left on a platform" {
  most = "1wawwdw\r{right}awwd\rww"
  expect shows("{most}w\r", [
    "Score 110 of",
    "★ ★ ☆",
    "A good run, but not everyone got off at their stop.",
    "Carried: 13    Missed stops: 1    Left on a platform: 0",
  ])

  expect shows("{most}\r", [
    "Score 100 of",
    "★ ★ ☆",
    "A good run, but there was room for one more.",
    "Left on a platform: 1",
  ])
}

test "a verdict agrees with the tally below it" (seed: u16) {
  // Everyone is tried at the door, so that most of these runs carry all or nearly all.
  pushes: List<Text> = ["w", "a", "d", "{right}w"]
  var rng = random.new(seed), keys = "1"
  for waiting in [6, 4, 3] {
    for _ in 0..3 * waiting { keys.add(pushes[rng.below(pushes.size)]) }
    keys.add("\r")
  }

  screen = screen_after_all(keys)
  is_all_carried = screen.contains("Left on a platform: 0")
  is_none_missed = screen.contains("Missed stops: 0")
  is_good_run = screen.contains("★ ★ ☆")
  expect screen.contains("room for one more") == (is_good_run and not is_all_carried)
  expect screen.contains("not everyone got off") == (is_good_run and is_all_carried)
  expect not (screen.contains("not everyone got off") and is_none_missed)
  expect screen.contains("Everyone carried") == (is_all_carried and is_none_missed)
}

test "a better run replaces the best score, and undo leaves it alone" {
  expect screen_after("w\r\r\rrww\r\r\ruuuuu{escape}").contains("☆ ☆ ☆  20 of 130")
}

test "choosing a finished line starts it again, and that can be undone" {
  run = "www\r\r\r"
  expect screen_after("{run}\r1") == screen_after("")
  expect screen_after("{run}\r1u") == screen_after("{run}x")
}

test "every line can be played to three stars from the keyboard, with its queues in view" {
  index = each(0..perfect_runs.size)
  var app = App.new(), session = ui.Session.new((80, 24))
  session.send_keys("{index + 1}")
  var screen = render(edit session, edit app)
  for word in perfect_runs[index].words() {
    trip = app.game().trip
    last = trip.line.stations[trip.line.stations.size - 1]
    expect screen.contains("{last.name} ↑↓")
    expect trip.waiting.sum(passenger => passenger.kind.width * 5 + 1) + 7 <= 80

    if word == "/" {
      session.send_keys("\r")
    } else {
      session.send_keys(word[..1])
      _ = render(edit session, edit app)
      spots = trip.car.spots(app.game().reach())
      here = spots.find(app.game().spot) else panic("the attendant isn't at a door")
      steps = (Int(word[1] - '1') - here).floor_mod(spots.size)
      session.send_keys(right.repeat(steps) + word[2..])
    }

    screen = render(edit session, edit app)
  }

  expect screen.contains("★ ★ ★") and screen.contains("Missed stops: 0    Left on a platform: 0")
}

const every_key: List<Text> = [
  "0",
  "1",
  "2",
  "5",
  "9",
  "a",
  "a",
  "w",
  "w",
  "d",
  "d",
  "u",
  "r",
  "t",
  "g",
  "l",
  "b",
  "j",
  "?",
  "é",
  "\r",
  "\t",
  right,
  left,
  up,
  escape,
]

test "no keys break the screen, or move the attendant off an open doorway" (choices: List<u8>) {
  var app = App.new(), session = ui.Session.new((80, 24))
  app.selected = choices.size % app.entries.size
  app.play()
  for choice in choices.first_items(60) {
    session.send_keys(every_key[choice % every_key.size])
    _ = render(edit session, edit app)
    expect app.game().trip.car.is_doorway(app.game().spot, app.game().reach())
  }
}

test "the key that closes the help does nothing else" {
  expect screen_after("?").contains("you lose 2 times their points")
  expect screen_after("?{each("w", "q", "\r")}") == screen_after("")
}

test "riders walk off a cell at a time, and a key cuts that short" {
  var app = App.new(), session = ui.Session.new((80, 24))
  session.send_keys("15a\r")
  expect render(edit session, edit app).contains("║╭^o^╮  ·  ")
  session.advance(step_time)
  expect render(edit session, edit app).contains("║  ·  ╭^o^╮")
  session.advance(step_time)
  expect render(edit session, edit app).contains("╚════╡╭^o^╮     ╞════╝")
  session.advance(step_time)
  expect render(edit session, edit app) == screen_after("5a\rx")
}

test "the left arrow goes back along the doors, and clears a refusal" {
  expect screen_after_all("4{right}{left}") == screen_after_all("4")
  expect screen_after("aa{left}") == screen_after("a{right}")
  expect screen_after("aa{left}").contains("Nobody would be stuck at Bank.")
}

test "the menu wraps around, ignores a number with no line, and offers the next line after a run" {
  expect screen_after_all("{up}\r") == screen_after_all("5")
  expect screen_after_all(each("0", "6")) == screen_after_all("")
  expect screen_after("\r\r\r\r\r") == screen_after_all("2")
}

test "the screen marks the station, the attendant's spot and the key for each rider" {
  rows = first_snow_after("\r2").lines().map(row => "{row.trim_end()}")
  expect rows[1..3] == [
    "  Aspen ↓ ──[Birch Hill ↓]── Cold Spring ↑ ── Deer Park ↑↓",
    "             ▲ here          DDDDD",
  ]

  expect rows[13..15] == [
    "                             ╚════╡          ╞════╝",
    "                                   ◀ ▲▲▲▲▲▲ ▶",
  ]

  expect rows[19..21]
    == [" nudge ╰ C ╯ (~~ D ~~~) ╰ D ╯ ╰ D ╯ ╰ C ╯", "   0     1      [2]       3     4     5"]
}

test "Enter doesn't run a line behind the notice about a small window" {
  var app = App.new(), session = ui.Session.new((80, 23))
  session.send_keys("\r\r\r\r")
  expect render(edit session, edit app).contains("Enlarge the window")
  session.resize((80, 24))
  expect render(edit session, edit app) == screen_after_all("")
  session.send_keys("1w")
  expect render(edit session, edit app) == screen_after("w")
}

test "whatever was on the screen, no key changes it while it's hidden" (choices: List<u8>) {
  var app = App.new(), session = ui.Session.new((80, 24))
  for choice in choices.first_items(20) { session.send_keys(every_key[choice % every_key.size]) }
  _ = render(edit session, edit app)

  before = app
  session.resize(each((79, 24), (80, 23), (1, 1)))
  for key in every_key {
    session.send_keys(key)
    _ = render(edit session, edit app)
    expect app == before
  }
}

test "Backspace undoes on a terminal that sends it as Ctrl-H" {
  expect screen_after("a\x08") == screen_after("")
}

fn game_after(keys: Str) -> Game {
  var app = App.new(), session = ui.Session.new((80, 24))
  session.send_keys(keys, uses_alt: false)
  _ = render(edit session, edit app)
  app.game()
}

// Tries each key at a point in a game where no two jobs have the same effect.
fn all_do(keys: [Str], job: fn(edit Game)) -> Bool {
  opening = "5\rw3{right}"
  var expected = game_after(opening)
  job(edit expected)
  keys.all(key => game_after(opening + key) == expected)
}

test "each key for choosing, moving, pushing and undoing works in every form that terminals send" {
  expect all_do([up, "\x1bOA", back_tab, "2"], (edit game) => game.choose(1))
  expect all_do(["\x1b[B", "\x1bOB", "\t", "4"], (edit game) => game.choose(3))
  expect all_do(["0"], (edit game) => game.choose(none))
  expect all_do([left, "\x1bOD"], (edit game) => game.cycle_spot(-1))
  expect all_do([right, "\x1bOC"], (edit game) => game.cycle_spot(1))
  expect all_do(["w", "W", "s", "S", " "], (edit game) => game.push(:straight))
  expect all_do(["a", "A"], (edit game) => game.push(:left))
  expect all_do(["d", "D"], (edit game) => game.push(:right))
  expect all_do(["u", "U", "\x7f", "\x08"], (edit game) => game.undo())
  expect all_do(["t", "T"], (edit game) => game.ask_for_tip())
  expect all_do(["r", "R"], (edit game) => game.restart())
  expect all_do(["b", "B"], (edit game) => game.set_bookmark())
}

test "Shift and an arrow closes the help, as any key does" {
  expect screen_after("?\x1b[1;2C") == screen_after("")
}

test "every key closes the help or the look ahead, and cuts the walk short" (key: Key, mods: Mods) {
  var app = App.new(), session = ui.Session.new((80, 24))
  session.send_keys("15a\r")
  _ = render(edit session, edit app)
  expect not app.game().replay.is_empty()

  overlays: List<Overlay?> = [none, :help, :stations_ahead]
  app.overlay = each(overlays)
  was_covered = app.overlay is not none
  session.send_event(:key(key, mods))
  _ = render(edit session, edit app)
  expect if was_covered { app.overlay is none } else { app.game().replay.is_empty() }
}

test "each arrival counts its own missed stops, and the tally counts them all" {
  expect first_snow_after("5w5a2a\r\r").contains("and 1 missed this stop!")
  expect first_snow_after("5w5a2a\r\r\r").contains("Carried: 3    Missed stops: 2")
}

test "riders who are jammed in at the last station are marked, and have missed their stop" {
  screen = screen_after_all("35{right}a3d3{right}d1{right}a1d1a\r3a4{right}w2d\r4{right}w\rx")
  expect screen.count("!D!") == 3 and screen.contains("Missed stops: 9")
}

fn rows_of(screen: Str) -> List<Text> {
  screen.lines().filter(row => not row.is_blank()).map(row => "{row.trim()}")
}

test "L shows each later station, its side, and its queue in order" {
  expect rows_of(screen_after_all("3{each("l", "L")}")) == [
    "Down the line",
    "Bus Depot  opens at the top",
    "1 Cello to D       2 Suitcase to D    3 Suitcase to D    4 Trunk to D",
    "5 Commuter to C",
    "Car Rental  opens at the bottom",
    "1 Suitcase to D    2 Puffer coat to D 3 Cello to D       4 Commuter to D",
    "Departures  opens on both sides",
    "Nobody waits here.",
    "Any key back",
  ]
}

test "L shows all who are still to come in Rush Hour, and nobody else" {
  (departures, riders) = each((0, 28), (1, 20), (2, 13), (3, 6), (4, 0), (5, 0))
  screen = screen_after_all("5{"\r".repeat(departures)}l")
  expect ["C", "D", "E", "F"].sum(stop => screen.count(" to {stop}")) == riders
  expect screen.count(" opens ") == 5 - departures
  expect screen.contains("No stations are left.") == (departures == 5)
}

test "the key that closes the look down the line does nothing else" {
  expect screen_after_all("3lw") == screen_after_all("3")
  expect game_after("3w2l{each(every_key)}") == game_after("3w2")
  expect screen_after_all("l") == screen_after_all("")
}

test "the list shows a score with tips only if it's the higher or the only one" {
  marked = "1wtu1w\r\r\r"
  expect screen_after(marked).contains("Score 10 of")
  expect screen_after(marked).contains("A run with tips earns no stars.")
  expect screen_after("{marked}{escape}").contains("10 with tips")
  expect not screen_after("{marked}{escape}").contains("of 130")

  riders = each(0, 1, 2)
  list = screen_after("{marked}{escape}1{"1w".repeat(riders)}\r\r\r{escape}")
  expect list.contains(" {10 * riders} of 130") and list.contains("with tips") == (riders == 0)
}

test "the help lists B and J, and still fits" {
  rows = rows_of(screen_after("?"))
  expect rows[0] == "How to play" and rows[1].starts_with("You score for everyone")
  expect rows.last_items(3) == [
    "B  J          Bookmark this position, or jump to the bookmark",
    "Esc  Q        Back to the list of lines, or quit",
    "Any key back",
  ]
}

// Whether the screen shows all of those after these keys.
fn shows(keys: Str, texts: [Str]) -> Bool {
  screen = screen_after_all(keys)
  texts.all(text => screen.contains(text))
}
