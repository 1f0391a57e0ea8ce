// The help and the look down the line, which cover the screen until the next key.
import extra/tui { Key, Mods }
import /src/app { Overlay }
import ./player {
  airport_link, first_snow, from_list, play, rush_hour, sample_keys, sunday_shuttle,
}

test "H opens the help on the list and in a game, and a digit only closes it" {
  var player = from_list(each("", first_snow))
  before = player.screen
  player.press(each("h", "H"))
  expect player.sees("How to play")
  player.press("1")
  expect player.screen == before
}

test "the help lists B and J, and still fits" {
  rows = play(sunday_shuttle, "?").text_rows()
  expect rows[0] == "How to play" and rows[1].starts_with("You score for everyone")
  expect rows.last_items(3) == [
    "B  J          Bookmark this position, or jump to the bookmark",
    "Esc  Q        Back to the list of lines, or quit",
    "Any key back",
  ]
}

test "the key that closes the help does nothing else" {
  expect play(sunday_shuttle, "?").sees("you lose 2 times their points")
  expect play(sunday_shuttle, "?{each("w", "q", "\r")}").screen == play(sunday_shuttle).screen
}

test "Shift and an arrow closes the help, as any key does" {
  expect play(sunday_shuttle, "?\x1b[1;2C").screen == play(sunday_shuttle).screen
}

test "L shows each later station, its side, and its queue in order" {
  expect play(airport_link, each("l", "L")).text_rows() == [
    "Down the line",
    "Bus Depot  opens at the top",
    "1 Cello to D       2 Suitcase to D    3 Suitcase to D    4 Trunk to D",
    "5 Commuter to C",
    "Car Rental  opens at the bottom",
    "1 Suitcase to D    2 Puffer coat to D 3 Cello to D       4 Commuter to D",
    "Departures  opens on both sides",
    "Nobody waits here.",
    "Any key back",
  ]
}

test "L shows all who are still to come in Rush Hour, and nobody else" {
  (departures, riders) = each((0, 28), (1, 20), (2, 13), (3, 6), (4, 0), (5, 0))
  screen = play(rush_hour, "{"\r".repeat(departures)}l").screen
  expect ["C", "D", "E", "F"].sum(stop => screen.count(" to {stop}")) == riders
  expect screen.count(" opens ") == 5 - departures
  expect screen.contains("No stations are left.") == (departures == 5)
}

test "the key that closes the look down the line does nothing else" {
  expect play(airport_link, "lw").screen == play(airport_link).screen
  expect play(airport_link, "w2l{each(sample_keys)}").game() == play(airport_link, "w2").game()
  expect from_list("l").screen == from_list().screen
}

test "every key closes the help or the look ahead, and cuts the walk short" (key: Key, mods: Mods) {
  var player = play(sunday_shuttle, "5a\r")
  expect not player.game().replay.is_empty()

  overlays: List<Overlay?> = [none, :help, :stations_ahead]
  player.app.overlay = each(overlays)
  was_covered = player.app.overlay is not none
  player.press_key(key, mods)
  expect if was_covered { player.app.overlay is none } else { player.game().replay.is_empty() }
}
