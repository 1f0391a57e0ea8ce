// A Session runs the view with no terminal.
import random
import ./app { Overlay }
import ./playing/player { wandering }
import ./solutions { perfect_runs }

const up = "\x1b[A"
const right = "\x1b[C"
const left = "\x1b[D"
const escape = "\x1b"
const back_tab = "\x1b[Z"

fn render(edit session: ui.Session, edit app: App) -> Text {
  session.render((edit provider) => with ui.View = edit provider { show(edit app) }).text()
}

// Starts at the menu.
fn screen_after_all(keys: Str) -> Text {
  var app = App.new(), session = ui.Session.new((80, 24))
  session.send_keys(keys, uses_alt: false)
  render(edit session, edit app)
}

// Starts on the first line.
fn screen_after(keys: Str) -> Text { screen_after_all("1{keys}") }

test "a rider boards at the chosen spot, and scores" {
  screen = screen_after("3{right}d")
  expect screen.contains("║               ╰ C ╯║") and screen.contains("Score 10 of 130")
  expect screen.contains("7 pushes left")
}

test "capitals work too, and Tab goes along the queue" {
  expect screen_after("3D") == screen_after("3d")
  expect screen_after("\t\t\t{back_tab}") == screen_after("3")
}

test "the screen says why nobody moved" {
  expect screen_after("aa").contains("not to that side, so nobody moves")
  expect screen_after("wwwww").contains("The crowd can't give that way")
  expect screen_after("0w").contains("Nobody is standing")
  expect first_snow_after("2a0a").contains("The coat just springs back.")
}

test "the ninth push is refused where six were waiting" {
  // One rider boards, and is nudged to and fro across the doorway.
  eight_pushes = "w0d" + "{right}a{left}d".repeat(3)
  expect screen_after(eight_pushes).contains(" 0 pushes left")
  expect not screen_after(eight_pushes).contains("No time")
  expect screen_after("{eight_pushes}2w").contains("No time for another push.")
}

fn first_snow_after(keys: Str) -> Text { screen_after_all("2{keys}") }

test "a puffer coat that's blocked at its side boards anyway, and a parka doesn't" {
  expect first_snow_after("1a1a") == first_snow_after("1a1w")
  expect first_snow_after("1a1a").contains("Score 20 of")
  expect first_snow_after("1a2a").contains("not to that side, so nobody moves")
  expect first_snow_after("1a2a").contains("Score 10 of")
}

test "a rider who is freed at their stop stays aboard, and gets off at the next station" {
  var app = App.new(), session = ui.Session.new((80, 24))
  session.send_keys("21a1w\r0w")
  screen = render(edit session, edit app)
  expect screen.contains("[Birch Hill ↓]") and screen.contains("Score 0 of")
  expect screen.contains("║╰ B ╯               ║") and screen.contains("╚════╡          ╞════╝")

  session.send_keys("\r")
  expect render(edit session, edit app).contains("Score 0 of")
  expect app.game().trip.car.riders.is_empty()
}

test "a rider who is walled in is marked before the train leaves, and then costs points" {
  walled_in = "5a1w1w1w1w"
  expect screen_after(walled_in).contains("!B!")
  expect screen_after(walled_in).contains("1 rider would have no way out at Bank.")
  expect screen_after("{walled_in}\r").contains("0 got off, and 1 missed this stop!")
  expect screen_after("{walled_in}\r").contains("Score 30 of 130")
}

test "a screen of any size can be drawn" (columns: u8, rows: u8) {
  var app = App.new(), session = ui.Session.new((Int(columns), Int(rows)))
  screen = render(edit session, edit app)
  expect screen.contains("Sunday Shuttle") == (columns >= 80 and rows >= 24)
}

test "the menu states each size, and a line that's left is picked up again" {
  expect screen_after_all("").contains("2×2 → 1×1") and screen_after_all("").contains("2×1 rigid")
  expect screen_after_all("\t\r").contains("Waiting at Aspen")
  expect screen_after("a{escape}2w{escape}1") == screen_after("a")
}

test "each kind has its stated size" {
  rows = screen_after_all("").lines().map(row => "{row.trim()}")
  expect rows[8..10] == [
    "Commuter     Puffer coat  Parka        Suitcase     Cello        Trunk",
    "1×1 rigid    2×2 → 1×1    2×2 → 2×1    2×1 rigid    1×2 rigid    2×2 rigid",
  ]
}

test "the end of the line gives a tally, and the menu keeps the best score" {
  run = "www\r\r\r"
  expect screen_after(run).contains("Carried: 3    Missed stops: 0    Left on a platform: 10")
  expect screen_after("{run}w0d") == screen_after("{run}x")  // Any key skips the replay.
  expect screen_after("{run}\r1\r\r\r\r").contains("☆ ☆ ☆  30 of 130")
}

test "two stars blame a missed stop if nobody was left on a platform" {
  most = "1wawwdw\r{right}awwd\rww"
  expect shows("{most}w\r", [
    "Score 110 of",
    "★ ★ ☆",
    "A good run, but not everyone got off at their stop.",
    "Carried: 13    Missed stops: 1    Left on a platform: 0",
  ])

  expect shows("{most}\r", [
    "Score 100 of",
    "★ ★ ☆",
    "A good run, but there was room for one more.",
    "Left on a platform: 1",
  ])
}

test "a verdict agrees with the tally below it" (seed: u16) {
  // Everyone is tried at the door, so that most of these runs carry all or nearly all.
  pushes: List<Text> = ["w", "a", "d", "{right}w"]
  var rng = random.new(seed), keys = "1"
  for waiting in [6, 4, 3] {
    for _ in 0..3 * waiting { keys.add(pushes[rng.below(pushes.size)]) }
    keys.add("\r")
  }

  screen = screen_after_all(keys)
  is_all_carried = screen.contains("Left on a platform: 0")
  is_none_missed = screen.contains("Missed stops: 0")
  is_good_run = screen.contains("★ ★ ☆")
  expect screen.contains("room for one more") == (is_good_run and not is_all_carried)
  expect screen.contains("not everyone got off") == (is_good_run and is_all_carried)
  expect not (screen.contains("not everyone got off") and is_none_missed)
  expect screen.contains("Everyone carried") == (is_all_carried and is_none_missed)
}

test "a better run replaces the best score, and undo leaves it alone" {
  expect screen_after("w\r\r\rrww\r\r\ruuuuu{escape}").contains("☆ ☆ ☆  20 of 130")
}

test "choosing a finished line starts it again, and that can be undone" {
  run = "www\r\r\r"
  expect screen_after("{run}\r1") == screen_after("")
  expect screen_after("{run}\r1u") == screen_after("{run}x")
}

test "every line can be played to three stars from the keyboard, with its queues in view" {
  index = each(0..perfect_runs.size)
  var app = App.new(), session = ui.Session.new((80, 24))
  session.send_keys("{index + 1}")
  var screen = render(edit session, edit app)
  for word in perfect_runs[index].words() {
    trip = app.game().trip
    last = trip.line.stations[trip.line.stations.size - 1]
    expect screen.contains("{last.name} ↑↓")
    expect trip.waiting.sum(passenger => passenger.kind.width * 5 + 1) + 7 <= 80

    if word == "/" {
      session.send_keys("\r")
    } else {
      session.send_keys(word[..1])
      _ = render(edit session, edit app)
      spots = trip.car.spots(app.game().reach())
      here = spots.find(app.game().spot) else panic("the attendant isn't at a door")
      steps = (Int(word[1] - '1') - here).floor_mod(spots.size)
      session.send_keys(right.repeat(steps) + word[2..])
    }

    screen = render(edit session, edit app)
  }

  expect screen.contains("★ ★ ★") and screen.contains("Missed stops: 0    Left on a platform: 0")
}

const every_key: List<Text> = [
  "0",
  "1",
  "2",
  "5",
  "9",
  "a",
  "a",
  "w",
  "w",
  "d",
  "d",
  "u",
  "r",
  "t",
  "g",
  "l",
  "b",
  "j",
  "?",
  "é",
  "\r",
  "\t",
  right,
  left,
  up,
  escape,
]

test "no keys break the screen, or move the attendant off an open doorway" (choices: List<u8>) {
  var app = App.new(), session = ui.Session.new((80, 24))
  app.selected = choices.size % app.entries.size
  app.play()
  for choice in choices.first_items(60) {
    session.send_keys(every_key[choice % every_key.size])
    _ = render(edit session, edit app)
    expect app.game().trip.car.is_doorway(app.game().spot, app.game().reach())
  }
}

test "the key that closes the help does nothing else" {
  expect screen_after("?").contains("you lose 2 times their points")
  expect screen_after("?{each("w", "q", "\r")}") == screen_after("")
}

test "riders walk off a cell at a time, and a key cuts that short" {
  var app = App.new(), session = ui.Session.new((80, 24))
  session.send_keys("15a\r")
  expect render(edit session, edit app).contains("║╭^o^╮  ·  ")
  session.advance(step_time)
  expect render(edit session, edit app).contains("║  ·  ╭^o^╮")
  session.advance(step_time)
  expect render(edit session, edit app).contains("╚════╡╭^o^╮     ╞════╝")
  session.advance(step_time)
  expect render(edit session, edit app) == screen_after("5a\rx")
}

test "the left arrow goes back along the doors, and clears a refusal" {
  expect screen_after_all("4{right}{left}") == screen_after_all("4")
  expect screen_after("aa{left}") == screen_after("a{right}")
  expect screen_after("aa{left}").contains("Nobody would be stuck at Bank.")
}

test "the menu wraps around, ignores a number with no line, and offers the next line after a run" {
  expect screen_after_all("{up}\r") == screen_after_all("5")
  expect screen_after_all(each("0", "6")) == screen_after_all("")
  expect screen_after("\r\r\r\r\r") == screen_after_all("2")
}

test "the screen marks the station, the attendant's spot and the key for each rider" {
  rows = first_snow_after("\r2").lines().map(row => "{row.trim_end()}")
  expect rows[1..3] == [
    "  Aspen ↓ ──[Birch Hill ↓]── Cold Spring ↑ ── Deer Park ↑↓",
    "             ▲ here          DDDDD",
  ]

  expect rows[13..15] == [
    "                             ╚════╡          ╞════╝",
    "                                   ◀ ▲▲▲▲▲▲ ▶",
  ]

  expect rows[19..21]
    == [" nudge ╰ C ╯ (~~ D ~~~) ╰ D ╯ ╰ D ╯ ╰ C ╯", "   0     1      [2]       3     4     5"]
}

test "Enter doesn't run a line behind the notice about a small window" {
  var app = App.new(), session = ui.Session.new((80, 23))
  session.send_keys("\r\r\r\r")
  expect render(edit session, edit app).contains("Enlarge the window")
  session.resize((80, 24))
  expect render(edit session, edit app) == screen_after_all("")
  session.send_keys("1w")
  expect render(edit session, edit app) == screen_after("w")
}

test "whatever was on the screen, no key changes it while it's hidden" (choices: List<u8>) {
  var app = App.new(), session = ui.Session.new((80, 24))
  for choice in choices.first_items(20) { session.send_keys(every_key[choice % every_key.size]) }
  _ = render(edit session, edit app)

  before = app
  session.resize(each((79, 24), (80, 23), (1, 1)))
  for key in every_key {
    session.send_keys(key)
    _ = render(edit session, edit app)
    expect app == before
  }
}

test "Backspace undoes on a terminal that sends it as Ctrl-H" {
  expect screen_after("a\x08") == screen_after("")
}

fn game_after(keys: Str) -> Game {
  var app = App.new(), session = ui.Session.new((80, 24))
  session.send_keys(keys, uses_alt: false)
  _ = render(edit session, edit app)
  app.game()
}

// Tries each key at a point in a game where no two jobs have the same effect.
fn all_do(keys: [Str], job: fn(edit Game)) -> Bool {
  opening = "5\rw3{right}"
  var expected = game_after(opening)
  job(edit expected)
  keys.all(key => game_after(opening + key) == expected)
}

test "each key for choosing, moving, pushing and undoing works in every form that terminals send" {
  expect all_do([up, "\x1bOA", back_tab, "2"], (edit game) => game.choose(1))
  expect all_do(["\x1b[B", "\x1bOB", "\t", "4"], (edit game) => game.choose(3))
  expect all_do(["0"], (edit game) => game.choose(none))
  expect all_do([left, "\x1bOD"], (edit game) => game.cycle_spot(-1))
  expect all_do([right, "\x1bOC"], (edit game) => game.cycle_spot(1))
  expect all_do(["w", "W", "s", "S", " "], (edit game) => game.push(:straight))
  expect all_do(["a", "A"], (edit game) => game.push(:left))
  expect all_do(["d", "D"], (edit game) => game.push(:right))
  expect all_do(["u", "U", "\x7f", "\x08"], (edit game) => game.undo())
  expect all_do(["t", "T"], (edit game) => game.ask_for_tip())
  expect all_do(["r", "R"], (edit game) => game.restart())
  expect all_do(["b", "B"], (edit game) => game.set_bookmark())
}

test "Shift and an arrow closes the help, as any key does" {
  expect screen_after("?\x1b[1;2C") == screen_after("")
}

test "every key closes the help or the look ahead, and cuts the walk short" (key: Key, mods: Mods) {
  var app = App.new(), session = ui.Session.new((80, 24))
  session.send_keys("15a\r")
  _ = render(edit session, edit app)
  expect not app.game().replay.is_empty()

  overlays: List<Overlay?> = [none, :help, :stations_ahead]
  app.overlay = each(overlays)
  was_covered = app.overlay is not none
  session.send_event(:key(key, mods))
  _ = render(edit session, edit app)
  expect if was_covered { app.overlay is none } else { app.game().replay.is_empty() }
}

test "each arrival counts its own missed stops, and the tally counts them all" {
  expect first_snow_after("5w5a2a\r\r").contains("and 1 missed this stop!")
  expect first_snow_after("5w5a2a\r\r\r").contains("Carried: 3    Missed stops: 2")
}

test "riders who are jammed in at the last station are marked, and have missed their stop" {
  screen = screen_after_all("35{right}a3d3{right}d1{right}a1d1a\r3a4{right}w2d\r4{right}w\rx")
  expect screen.count("!D!") == 3 and screen.contains("Missed stops: 9")
}

fn rows_of(screen: Str) -> List<Text> {
  screen.lines().filter(row => not row.is_blank()).map(row => "{row.trim()}")
}

test "L shows each later station, its side, and its queue in order" {
  expect rows_of(screen_after_all("3{each("l", "L")}")) == [
    "Down the line",
    "Bus Depot  opens at the top",
    "1 Cello to D       2 Suitcase to D    3 Suitcase to D    4 Trunk to D",
    "5 Commuter to C",
    "Car Rental  opens at the bottom",
    "1 Suitcase to D    2 Puffer coat to D 3 Cello to D       4 Commuter to D",
    "Departures  opens on both sides",
    "Nobody waits here.",
    "Any key back",
  ]
}

test "L shows all who are still to come in Rush Hour, and nobody else" {
  (departures, riders) = each((0, 28), (1, 20), (2, 13), (3, 6), (4, 0), (5, 0))
  screen = screen_after_all("5{"\r".repeat(departures)}l")
  expect ["C", "D", "E", "F"].sum(stop => screen.count(" to {stop}")) == riders
  expect screen.count(" opens ") == 5 - departures
  expect screen.contains("No stations are left.") == (departures == 5)
}

test "the key that closes the look down the line does nothing else" {
  expect screen_after_all("3lw") == screen_after_all("3")
  expect game_after("3w2l{each(every_key)}") == game_after("3w2")
  expect screen_after_all("l") == screen_after_all("")
}

const blocked_suitcase = "3\r\r4w3w2w"

test "the list shows a score with tips only if it's the higher or the only one" {
  marked = "1wtu1w\r\r\r"
  expect screen_after(marked).contains("Score 10 of")
  expect screen_after(marked).contains("A run with tips earns no stars.")
  expect screen_after("{marked}{escape}").contains("10 with tips")
  expect not screen_after("{marked}{escape}").contains("of 130")

  riders = each(0, 1, 2)
  list = screen_after("{marked}{escape}1{"1w".repeat(riders)}\r\r\r{escape}")
  expect list.contains(" {10 * riders} of 130") and list.contains("with tips") == (riders == 0)
}

test "B shows the station and the score, and a new bookmark replaces the old" {
  expect not screen_after("1w").contains("Bookmark")
  expect screen_after("1wb").contains("Bookmark: Alder Street, 10")
  expect screen_after("1wb1w\rb").contains("Bookmark: Bank, 20")
  expect first_snow_after("5w5a2a\r\rb").contains("Bookmark: Cold Spring, -10")
}

test "a bookmark outlasts undo, a restart, the end of the line and another line" {
  later: List<Text> = ["u", "r", "\r\r\r", "\r\r\rb", "\r\r\r\r1", "{escape}2wb{escape}1"]
  expect screen_after("1wb{each(later)}").contains("Bookmark: Alder Street, 10")
}

test "B does nothing at the end of the line or on the list, and no other line gets its bookmark" {
  expect game_after("1\r\r\rb") == game_after("1\r\r\r")
  expect game_after("b") == game_after("")
  expect screen_after("b{escape}2") == screen_after_all("2")
}

test "a bookmark hides nothing, at any station of any line" {
  index = each(0..perfect_runs.size)
  var app = App.new(), session = ui.Session.new((80, 24))
  session.send_keys("{index + 1}t")
  _ = render(edit session, edit app)
  while not app.game().trip.is_over() {
    trip = app.game().trip
    label = "Bookmark: {trip.line.stations[trip.station].name}, {trip.score()}"
    var bookmarked = copy app
    bookmarked.game().set_bookmark()

    // It's looked at beside the tip, and after the tip's step, which may end the line.
    for keys in ["", "gt"] {
      session.send_keys(keys)
      without = render(edit session, edit app)
      session.send_keys(keys)
      screen = render(edit session, edit bookmarked)
      expect screen.contains("  {label}  ")
      expect screen.replace(label, " ".repeat(label.size)) == without
    }
  }
}

test "the help lists B and J, and still fits" {
  rows = rows_of(screen_after("?"))
  expect rows[0] == "How to play" and rows[1].starts_with("You score for everyone")
  expect rows.last_items(3) == [
    "B  J          Bookmark this position, or jump to the bookmark",
    "Esc  Q        Back to the list of lines, or quit",
    "Any key back",
  ]
}

// Whether the screen shows all of those after these keys.
fn shows(keys: Str, texts: [Str]) -> Bool {
  screen = screen_after_all(keys)
  texts.all(text => screen.contains(text))
}

test "a jump is one step to undo, with the earlier steps behind it" {
  expect shows("11w1wb", ["Bookmark: Alder Street, 20"])
  at_bank = "11w1wb1w\r"
  expect shows(at_bank, ["[Bank ↓]", "Score 30 of"])

  jumped = at_bank + each("j", "J")
  expect shows(jumped, ["[Alder Street ↓]", "Score 20 of", "6 pushes left"])
  trip = game_after(jumped).trip
  expect trip.car.riders.size == 2 and trip.waiting.size == 4
  expect shows("{jumped}u", ["[Bank ↓]", "Score 30 of"])
  expect shows("{jumped}uu", ["[Alder Street ↓]", "Score 30 of", "5 pushes left"])
}

test "J leaves no step to undo with no bookmark, or at the bookmark" {
  expect game_after("1j") == game_after("1") and not shows("1j", ["Bookmark"])
  expect shows("1j1wbju", ["8 pushes left", "Bookmark: Alder Street, 10"])
  expect game_after("1j1wbju").trip.car.riders.is_empty()
  expect shows("1j1wbjuj", ["Score 10 of", "7 pushes left"])
  expect game_after("1j1wbjuj").trip.car.riders.size == 1
}

test "a run that's finished from a bookmark earns its stars and its best score" {
  bookmarked = "11w1w2w1w{right}1w1w\r1wb"
  expect shows(bookmarked, ["Bookmark: Bank, 70"])
  expect game_after("{bookmarked}r").trip.car.riders.is_empty()
  expect shows("{bookmarked}rj\r\r", ["End of the line", "Score 70 of", "★ ☆ ☆"])
  expect shows("{bookmarked}rj\r\r{escape}", ["★ ☆ ☆  70 of 130"])
}

test "a jump takes back who was carried, and who missed a stop" {
  bookmarked = "11d1d1w1a1w\rb"
  expect shows(bookmarked, ["Bookmark: Bank, 50"])
  expect shows("{bookmarked}1w\r", ["[Canal ↓]", "Score 40 of", "1 missed this stop!"])
  expect shows("{bookmarked}1w\rj\r\r", ["Score 50 of", "Carried: 5    Missed stops: 0"])
}

test "a jump squeezes a coat back to the size that it had" {
  bookmarked = "{blocked_suitcase}b"
  expect shows(bookmarked, ["Bookmark: Car Rental, 40"])
  coat = game_after(bookmarked).trip.car.riders[2].place
  expect (coat.width(), coat.depth(), coat.bottom) == (2, 1, 4)

  sprung = game_after("{bookmarked}0d").trip.car.riders[2].place
  expect (sprung.width(), sprung.depth()) == (2, 2) and shows("{bookmarked}0d", ["2 pushes left"])

  trip = game_after("{bookmarked}0dj").trip
  expect trip.car.riders[2].place == coat and trip.pushes_left == 3
  expect trip.waiting.map(passenger => passenger.kind) == [:suitcase]
}

test "J works from the end of the line, and U goes back there" {
  ended = "11wb1wb\r\r\r"
  expect shows("{ended}b", ["End of the line", "Score 20 of", "Bookmark: Alder Street, 20"])
  expect shows("{ended}bj", ["[Alder Street ↓]", "Score 20 of", "6 pushes left"])
  expect screen_after_all("{ended}bju") == screen_after_all("{ended}x")
}

test "each line has its own bookmark, and J does nothing on the list" {
  at_list = "11wb\r\r\r{escape}"
  expect screen_after_all("{at_list}j") == screen_after_all(at_list)
  expect game_after("{at_list}j") == game_after(at_list)
  expect screen_after_all("{at_list}2j") == screen_after_all("2")

  again = "{at_list}2j{escape}1"
  expect game_after(again).trip.car.riders.is_empty()
  expect game_after("{again}j").trip.car.riders.size == 1 and shows("{again}j", ["Score 10 of"])
}

test "a jump takes a tip away, unless it changes nothing" {
  expect not shows("1bwtj", ["Tip:"])
  expect game_after("1wbtj") == game_after("1wbt")
}

test "J does nothing in the bookmarked position, even if it was reached in another order" {
  // A commuter for D goes to the left and one for C to the right, and then the one for C goes
  // first.
  reordered = "11a2{right}db" + "r3d{left}1a"
  game = game_after(reordered)
  expect game.bookmark?.trip != game.trip
  expect game_after("{reordered}j") == game
}

test "J goes back from a position that differs only in the pushes, the queue's order or the score" {
  (bookmarked, other) = each(("w", "rw0d{right}a"), ("1w", "r4w"), ("\r", "r5w\r"))
  expect game_after("1{bookmarked}b{other}j").trip == game_after("1{bookmarked}").trip
}

// What the player can tell of a position, with nothing taken from the code that compares two.
fn seen(game: Game) -> Text {
  trip = game.trip
  car = trip.car.riders.map(rider => "{rider}").sorted()
  "{trip.station} {car} {trip.waiting} {trip.pushes_left} {trip.score()} {trip.carried.size} {trip.missed.size}"
}

test "after any keys, J goes to that line's last B, and U comes straight back" (choices: List<u8>) {
  var app = App.new(), session = ui.Session.new((80, 24)), bookmarked = Map<Int, (Text, Bool)>()
  app.play()
  for choice in choices.first_items(40) {
    keys = wandering[choice % wandering.size]
    if keys == "b" and app.screen is :game and not app.game().trip.is_over() {
      bookmarked[app.selected] = (seen(app.game()), app.game().is_marked)
    }

    session.send_keys(keys, uses_alt: false)
    _ = render(edit session, edit app)

    for index, entry in app.entries {
      before = entry.game
      var game = copy before
      game.jump()
      (position, had_tips) = bookmarked.get(index) else (seen(before), false)
      expect seen(game) == position
      if position == seen(before) { continue }

      expect game.is_marked == (before.is_marked or had_tips)
      game.undo()
      expect game.trip == before.trip and game.is_marked == before.is_marked
    }
  }
}
