// T and G: what a tip says and promises, and how long it shows.
import ./openings { blocked_suitcase, walled_in }
import ./player {
  airport_link, concert_night, escape, first_snow, from_list, key_for_line, left, play, right,
  rush_hour, sunday_shuttle,
}

test "a tip says who, where and which aim" {
  expect play(rush_hour, "t").sees("board 4, the trunk for F, at bottom spot 2 of 2, to the left.")
  expect play(first_snow, "t")
    .sees("board 2, the puffer coat for C, at the bottom door, to the right.")
  expect play(sunday_shuttle, "t")
    .sees("board 1, the commuter for D, at bottom spot 1 of 2, straight in.")
  expect play(sunday_shuttle, "{"tg".repeat(7)}t").sees("Tip: close the doors.")
}

test "a tip can be a nudge that lets someone board" {
  expect play(airport_link, "{blocked_suitcase}w").sees("nobody moves")
  player = play(airport_link, "{blocked_suitcase}t")
  expect player.sees("Score 40 of") and player.sees("3 pushes left")
  expect player.sees("Tip: nudge the puffer coat for D, at bottom spot ")
  expect player.sees(" of 2, to the right.") and player.sees("promises 60.")

  followed = play(airport_link, "{blocked_suitcase}tg")
  expect followed.sees("Score 40 of") and followed.sees("2 pushes left")
  ended = play(airport_link, blocked_suitcase + "tg".repeat(4))
  expect ended.sees("End of the line") and ended.sees("Score 60 of")
}

test "G does just what the step's own key does" {
  (line, opening, key) = each(
    (rush_hour, "", "a"),
    (airport_link, blocked_suitcase, "d"),
    (sunday_shuttle, "\r\rwww", "\r"),
  )
  expect play(line, "{opening}t{each("g", "G")}").game() == play(line, "{opening}t{key}").game()
}

test "G does nothing without a tip, and T does nothing at the end of the line" {
  expect play(sunday_shuttle, "g").game() == play(sunday_shuttle).game()
  expect play(sunday_shuttle, "t{right}g").game() == play(sunday_shuttle, "t{right}").game()
  expect play(sunday_shuttle, "tgg").game() == play(sunday_shuttle, "tg").game()
  expect play(sunday_shuttle, "\r\r\rt").game() == play(sunday_shuttle, "\r\r\r").game()

  player = play(sunday_shuttle, "t{right}g")
  expect player.sees("8 pushes left") and player.sees("with tips")
  expect not player.sees("Tip:")
  expect play(sunday_shuttle, "t{right}g{left}r").screen == play(sunday_shuttle).screen
}

test "a tip and its mark outlast the help, the look down the line and another line" {
  away: List<Text> = ["?w", "lw", "lg", "{escape}{first_snow}w{escape}{sunday_shuttle}"]
  expect play(sunday_shuttle, "t{each(away)}").screen == play(sunday_shuttle, "t").screen
  expect play(sunday_shuttle, "t{escape}{first_snow}").screen == play(first_snow).screen
}

test "a tip hides neither the car, the queue, a stuck rider nor a refusal" {
  (plain, tipped) =
    (play(sunday_shuttle, "{walled_in}1").screen, play(sunday_shuttle, "{walled_in}t").screen)
  expect tipped.lines()[4..14] == plain.lines()[4..14]
  expect tipped.lines()[15..20] == plain.lines()[15..20]
  expect tipped.contains("!B!") and tipped.contains("1 rider would have no way out at Bank.")

  refused = play(airport_link, "{blocked_suitcase}tw")
  expect refused.sees("The crowd can't give that way") and refused.sees("promises 60.")
  expect play(first_snow, "\r\rt").screen.lines()[14].contains("Nobody would be stuck")
}

test "tips alone run every line perfectly, and earn no star" {
  var player = from_list()
  for index, full in [130, 170, 280, 370, 580] {
    player.press(key_for_line(index))
    while not player.game().trip.is_over() {
      player.press("t")
      expect player.sees("It promises {full}.")
      player.press("g")
    }

    expect player.sees("Score {full} of") and player.sees("with tips")
    player.press("\r")
  }

  expect player.text_rows().filter(row => row.contains("stations")) == [
    "1  Sunday Shuttle  4 stations   ☆ ☆ ☆              130 with tips",
    "2  First Snow      4 stations   ☆ ☆ ☆              170 with tips",
    "3  Airport Link    4 stations   ☆ ☆ ☆              280 with tips",
    "4  Concert Night   5 stations   ☆ ☆ ☆              370 with tips",
    "5  Rush Hour       6 stations   ☆ ☆ ☆              580 with tips",
  ]
}

test "after U, a tip promises what one did further along" {
  expect play(concert_night, "4d4dt").sees("It promises 370.")
  expect play(concert_night, "4d4dtut").sees("It promises 370.")
  expect not play(concert_night, "4d4dtut").sees("Way back")
  ended = play(concert_night, "4d4dtu{"tg".repeat(40)}").game().trip
  expect ended.is_over() and ended.score() == 370
}
