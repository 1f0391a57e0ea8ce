// B and J.
import /src/game { Game }
import /src/lines
import ./openings { all_six, blocked_suitcase }
import ./player {
  airport_link, escape, first_snow, from_list, key_for_line, left, play, right, skip_walk,
  sunday_shuttle, wandering,
}

// What the player can tell of a position, with nothing taken from the code that compares two.
fn seen(game: Game) -> Text {
  trip = game.trip
  car = trip.car.riders.map(rider => "{rider}").sorted()
  "{trip.station} {car} {trip.waiting} {trip.pushes_left} {trip.score()} {trip.carried.size} {trip.missed.size}"
}

test "B shows the station and the score, and a new bookmark replaces the old" {
  expect not play(sunday_shuttle, "1w").sees("Bookmark")
  expect play(sunday_shuttle, "1wb").sees("Bookmark: Alder Street, 10")
  expect play(sunday_shuttle, "1wb1w\rb").sees("Bookmark: Bank, 20")
  expect play(first_snow, "5w5a2a\r\rb").sees("Bookmark: Cold Spring, -10")
}

test "a bookmark outlasts undo, a restart, the end of the line and another line" {
  later: List<Text> = [
    "u",
    "r",
    "\r\r\r",
    "\r\r\rb",
    "\r\r\r\r{sunday_shuttle}",
    "{escape}{first_snow}wb{escape}{sunday_shuttle}",
  ]
  expect play(sunday_shuttle, "1wb{each(later)}").sees("Bookmark: Alder Street, 10")
}

test "B does nothing at the end of the line or on the list, and no other line gets its bookmark" {
  expect play(sunday_shuttle, "\r\r\rb").game() == play(sunday_shuttle, "\r\r\r").game()
  expect from_list("b").game() == from_list().game()
  expect play(sunday_shuttle, "b{escape}{first_snow}").screen == play(first_snow).screen
}

test "a bookmark hides nothing, at any station of any line" {
  index = each(0..lines.all.size)
  var player = play(key_for_line(index), "t")
  while not player.game().trip.is_over() {
    trip = player.game().trip
    label = "Bookmark: {trip.line.stations[trip.station].name}, {trip.score()}"
    var bookmarked = copy player
    bookmarked.app.game().set_bookmark()

    // It's looked at beside the tip, and after the tip's step, which may end the line.
    for keys in ["", "gt"] {
      player.press(keys)
      bookmarked.press(keys)
      expect bookmarked.sees("  {label}  ")
      expect bookmarked.screen.replace(label, " ".repeat(label.size)) == player.screen
    }
  }
}

test "a jump is one step to undo, with the earlier steps behind it" {
  expect play(sunday_shuttle, "1w1wb").sees("Bookmark: Alder Street, 20")
  at_bank = "1w1wb1w\r"
  expect play(sunday_shuttle, at_bank).sees_all(["[Bank ↓]", "Score 30 of"])

  jumped = at_bank + each("j", "J")
  expect play(sunday_shuttle, jumped).sees_all(["[Alder Street ↓]", "Score 20 of", "6 pushes left"])
  trip = play(sunday_shuttle, jumped).game().trip
  expect trip.car.riders.size == 2 and trip.waiting.size == 4
  expect play(sunday_shuttle, "{jumped}u").sees_all(["[Bank ↓]", "Score 30 of"])
  expect play(sunday_shuttle, "{jumped}uu")
    .sees_all(["[Alder Street ↓]", "Score 30 of", "5 pushes left"])
}

test "J leaves no step to undo with no bookmark, or at the bookmark" {
  expect play(sunday_shuttle, "j").game() == play(sunday_shuttle).game()
  expect not play(sunday_shuttle, "j").sees("Bookmark")
  expect play(sunday_shuttle, "j1wbju").sees_all(["8 pushes left", "Bookmark: Alder Street, 10"])
  expect play(sunday_shuttle, "j1wbju").game().trip.car.riders.is_empty()
  expect play(sunday_shuttle, "j1wbjuj").sees_all(["Score 10 of", "7 pushes left"])
  expect play(sunday_shuttle, "j1wbjuj").game().trip.car.riders.size == 1
}

test "a run that's finished from a bookmark earns its stars and its best score" {
  bookmarked = "{all_six}\r1wb"
  expect play(sunday_shuttle, bookmarked).sees("Bookmark: Bank, 70")
  expect play(sunday_shuttle, "{bookmarked}r").game().trip.car.riders.is_empty()
  expect play(sunday_shuttle, "{bookmarked}rj\r\r")
    .sees_all(["End of the line", "Score 70 of", "★ ☆ ☆"])
  expect play(sunday_shuttle, "{bookmarked}rj\r\r{escape}").sees("★ ☆ ☆  70 of 130")
}

test "a jump takes back who was carried, and who missed a stop" {
  bookmarked = "1d1d1w1a1w\rb"
  expect play(sunday_shuttle, bookmarked).sees("Bookmark: Bank, 50")
  expect play(sunday_shuttle, "{bookmarked}1w\r")
    .sees_all(["[Canal ↓]", "Score 40 of", "1 missed this stop!"])
  expect play(sunday_shuttle, "{bookmarked}1w\rj\r\r")
    .sees_all(["Score 50 of", "Carried: 5    Missed stops: 0"])
}

test "a jump squeezes a coat back to the size that it had" {
  bookmarked = "{blocked_suitcase}b"
  expect play(airport_link, bookmarked).sees("Bookmark: Car Rental, 40")
  coat = play(airport_link, bookmarked).game().trip.car.riders[2].place
  expect (coat.width(), coat.depth(), coat.bottom) == (2, 1, 4)

  sprung = play(airport_link, "{bookmarked}0d").game().trip.car.riders[2].place
  expect (sprung.width(), sprung.depth()) == (2, 2)
  expect play(airport_link, "{bookmarked}0d").sees("2 pushes left")

  trip = play(airport_link, "{bookmarked}0dj").game().trip
  expect trip.car.riders[2].place == coat and trip.pushes_left == 3
  expect trip.waiting.map(passenger => passenger.kind) == [:suitcase]
}

test "J works from the end of the line, and U goes back there" {
  ended = "1wb1wb\r\r\r"
  expect play(sunday_shuttle, "{ended}b")
    .sees_all(["End of the line", "Score 20 of", "Bookmark: Alder Street, 20"])
  expect play(sunday_shuttle, "{ended}bj")
    .sees_all(["[Alder Street ↓]", "Score 20 of", "6 pushes left"])
  expect play(sunday_shuttle, "{ended}bju").screen
    == play(sunday_shuttle, "{ended}{skip_walk}").screen
}

test "each line has its own bookmark, and J does nothing on the list" {
  at_list = "1wb\r\r\r{escape}"
  expect play(sunday_shuttle, "{at_list}j").screen == play(sunday_shuttle, at_list).screen
  expect play(sunday_shuttle, "{at_list}j").game() == play(sunday_shuttle, at_list).game()
  expect play(sunday_shuttle, "{at_list}{first_snow}j").screen == play(first_snow).screen

  again = "{at_list}{first_snow}j{escape}{sunday_shuttle}"
  expect play(sunday_shuttle, again).game().trip.car.riders.is_empty()
  expect play(sunday_shuttle, "{again}j").game().trip.car.riders.size == 1
  expect play(sunday_shuttle, "{again}j").sees("Score 10 of")
}

test "a jump takes a tip away, unless it changes nothing" {
  expect not play(sunday_shuttle, "bwtj").sees("Tip:")
  expect play(sunday_shuttle, "wbtj").game() == play(sunday_shuttle, "wbt").game()
}

test "J does nothing in the bookmarked position, even if it was reached in another order" {
  // A commuter for D goes to the left and one for C to the right, and then the one for C goes
  // first.
  reordered = "1a2{right}db" + "r3d{left}1a"
  game = play(sunday_shuttle, reordered).game()
  expect game.bookmark?.trip != game.trip
  expect play(sunday_shuttle, "{reordered}j").game() == game
}

test "J goes back from a position that differs only in the pushes, the queue's order or the score" {
  (bookmarked, other) = each(("w", "rw0d{right}a"), ("1w", "r4w"), ("\r", "r5w\r"))
  expect play(sunday_shuttle, "{bookmarked}b{other}j").game().trip
    == play(sunday_shuttle, bookmarked).game().trip
}

test "after any keys, J goes to that line's last B, and U comes straight back" (choices: List<u8>) {
  var player = play(sunday_shuttle), bookmarked = Map<Int, (Text, Bool)>()
  for choice in choices.first_items(40) {
    keys = wandering[choice % wandering.size]
    if keys == "b" and player.app.screen is :game and not player.game().trip.is_over() {
      bookmarked[player.app.selected] = (seen(player.game()), player.game().is_marked())
    }

    player.press(keys)

    for index, entry in player.app.entries {
      before = entry.game
      var game = copy before
      game.jump()
      (position, had_tips) = bookmarked.get(index) else (seen(before), false)
      expect seen(game) == position
      if position == seen(before) { continue }

      expect game.is_marked() == (before.is_marked() or had_tips)
      game.undo()
      expect game.trip == before.trip and game.is_marked() == before.is_marked()
    }
  }
}
