// Boarding, nudging and getting off, as the screen shows them.
import ./openings { all_six, walled_in }
import ./player { first_snow, left, play, right, sunday_shuttle }

test "the screen marks the station, the attendant's spot and the key for each rider" {
  rows = play(first_snow, "\r2").screen.lines().map(row => "{row.trim_end()}")
  expect rows[1..3] == [
    "  Aspen ↓ ──[Birch Hill ↓]── Cold Spring ↑ ── Deer Park ↑↓",
    "             ▲ here          DDDDD",
  ]

  expect rows[13..15] == [
    "                             ╚════╡          ╞════╝",
    "                                   ◀ ▲▲▲▲▲▲ ▶",
  ]

  expect rows[19..21]
    == [" nudge ╰ C ╯ (~~ D ~~~) ╰ D ╯ ╰ D ╯ ╰ C ╯", "   0     1      [2]       3     4     5"]
}

test "a rider boards at the chosen spot, and scores" {
  player = play(sunday_shuttle, "3{right}d")
  expect player.sees("║               ╰ C ╯║") and player.sees("Score 10 of 130")
  expect player.sees("7 pushes left")
}

test "the screen says why nobody moved" {
  expect play(sunday_shuttle, "aa").sees("not to that side, so nobody moves")
  expect play(sunday_shuttle, "wwwww").sees("The crowd can't give that way")
  expect play(sunday_shuttle, "0w").sees("Nobody is standing")
  expect play(first_snow, "2a0a").sees("The coat just springs back.")
}

test "the ninth push is refused where six were waiting" {
  // One rider boards, and is nudged to and fro across the doorway.
  eight_pushes = "w0d" + "{right}a{left}d".repeat(3)
  expect play(sunday_shuttle, eight_pushes).sees(" 0 pushes left")
  expect not play(sunday_shuttle, eight_pushes).sees("No time")
  expect play(sunday_shuttle, "{eight_pushes}2w").sees("No time for another push.")
}

test "a puffer coat that's blocked at its side boards anyway, and a parka doesn't" {
  expect play(first_snow, "1a1a").screen == play(first_snow, "1a1w").screen
  expect play(first_snow, "1a1a").sees("Score 20 of")
  expect play(first_snow, "1a2a").sees("not to that side, so nobody moves")
  expect play(first_snow, "1a2a").sees("Score 10 of")
}

test "a rider who is walled in is marked before the train leaves, and then costs points" {
  expect play(sunday_shuttle, walled_in).sees("!B!")
  expect play(sunday_shuttle, walled_in).sees("1 rider would have no way out at Bank.")
  expect play(sunday_shuttle, "{walled_in}\r").sees("0 got off, and 1 missed this stop!")
  expect play(sunday_shuttle, "{walled_in}\r").sees("Score 30 of 130")
}

test "a rider who is freed at their stop stays aboard, and gets off at the next station" {
  var player = play(first_snow, "1a1w\r0w")
  expect player.sees("[Birch Hill ↓]") and player.sees("Score 0 of")
  expect player.sees("║╰ B ╯               ║") and player.sees("╚════╡          ╞════╝")

  player.press("\r")
  expect player.sees("Score 0 of")
  expect player.game().trip.car.riders.is_empty()
}

test "the screen describes the chosen rider, or empty hands" {
  expect play(first_snow, "3").sees("Parka for Deer Park: 2×2 → 2×1, 20 points")
  expect play(first_snow, "30").sees("Empty hands: nudge whoever stands in the doorway")
}

test "the screen says when all are aboard, and then how many got off" {
  var player = play(sunday_shuttle, all_six)
  expect player.sees("All aboard! Press Enter to leave for Bank.")
  player.press("\r")
  expect player.sees("2 got off, and nobody missed this stop.")
}
