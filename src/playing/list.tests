// The list of lines, and the best scores on it.
import ./player {
  down, escape, first_snow, from_list, play, rush_hour, skip_walk, sunday_shuttle, up,
}

test "the menu states each size, and a line that's left is picked up again" {
  expect from_list().sees("2×2 → 1×1") and from_list().sees("2×1 rigid")
  expect from_list("\t\r").sees("Waiting at Aspen")
  expect play(sunday_shuttle, "a{escape}{first_snow}w{escape}{sunday_shuttle}").screen
    == play(sunday_shuttle, "a").screen
}

test "each kind has its stated size" {
  rows = from_list().screen.lines().map(row => "{row.trim()}")
  expect rows[8..10] == [
    "Commuter     Puffer coat  Parka        Suitcase     Cello        Trunk",
    "1×1 rigid    2×2 → 1×1    2×2 → 2×1    2×1 rigid    1×2 rigid    2×2 rigid",
  ]
}

test "the menu wraps around, ignores a number with no line, and offers the next line after a run" {
  expect from_list("{up}\r").screen == play(rush_hour).screen
  expect from_list(each("0", "6")).screen == from_list().screen
  expect play(sunday_shuttle, "\r\r\r\r\r").screen == play(first_snow).screen
}

test "a better run replaces the best score, and undo leaves it alone" {
  expect play(sunday_shuttle, "w\r\r\rrww\r\r\ruuuuu{escape}").sees("☆ ☆ ☆  20 of 130")
}

test "choosing a finished line starts it again, and that can be undone" {
  run = "www\r\r\r"
  expect play(sunday_shuttle, "{run}\r{sunday_shuttle}").screen == play(sunday_shuttle).screen
  expect play(sunday_shuttle, "{run}\r{sunday_shuttle}u").screen
    == play(sunday_shuttle, "{run}{skip_walk}").screen
}

test "the list shows a score with tips only if it's the higher or the only one" {
  marked = "1wtu1w\r\r\r"
  expect play(sunday_shuttle, marked).sees("Score 10 of")
  expect play(sunday_shuttle, marked).sees("A run with tips earns no stars.")
  expect play(sunday_shuttle, "{marked}{escape}").sees("10 with tips")
  expect not play(sunday_shuttle, "{marked}{escape}").sees("of 130")

  riders = each(0, 1, 2)
  own = "1w".repeat(riders) + "\r\r\r"
  list = play(sunday_shuttle, "{marked}{escape}{sunday_shuttle}{own}{escape}")
  expect list.sees(" {10 * riders} of 130") and list.sees("with tips") == (riders == 0)
}

test "the down arrow describes the next line, and Space opens it" {
  expect from_list(down).sees("The coats are out, and coats squeeze.")
  expect from_list("{down} ").screen == play(first_snow).screen
}

test "a best score can be below zero, and a run that carries nobody beats it" {
  var player = play(first_snow, "5w5a2a\r\r\r{escape}")
  expect player.sees(" -10 of 170")
  player.press("{first_snow}\r\r\r{escape}")
  expect player.sees(" 0 of 170") and not player.sees("-10")
}
