// The presses of U that a tip asks for, when it falls short of the full score.
import ./openings { all_six, blocked_suitcase }
import ./player { airport_link, play, sunday_shuttle }

test "a tip that falls short gives the way back to one that doesn't" {
  player = play(sunday_shuttle, "\r\rt")
  expect player.sees("Tip: board ")
  expect play(sunday_shuttle, "\r\rt").game().trip == play(sunday_shuttle, "\r\r").game().trip
  expect player.sees("Score 0 of") and player.sees("5 pushes left")
  expect player.sees("It promises 30. Way back to a tip for all 130: 2 presses of U.")
  expect play(sunday_shuttle, "\r\rtuut").sees("It promises 130.")
  expect not play(sunday_shuttle, "\r\rtuut").sees("Way back")
  expect play(airport_link, "{blocked_suitcase}t").sees("all 280: 5 presses of U.")
}

test "the way back ends at the latest perfect tip, or at the start of this run" {
  expect play(sunday_shuttle, "1dt").sees("It promises 130.")
  expect play(sunday_shuttle, "1dt\rt").sees(": 1 press of U.")
  expect play(sunday_shuttle, "1dt\rt\rt").sees(": 2 presses of U.")
  expect play(sunday_shuttle, "tgtgr\r\rt").sees(": 2 presses of U.")
}

test "the way back is one press if a tip there would promise everything" {
  asked = "{all_six}uw\r1w\rt"
  expect play(sunday_shuttle, asked)
    .sees("It promises 100. Way back to a tip for all 130: 1 press of U.")
  expect play(sunday_shuttle, "{asked}ut").sees("It promises 130.")

  // What was found there is still known from further on.
  expect play(sunday_shuttle, "{asked}w0at").sees(": 3 presses of U.")
}

test "the way back is two presses if one isn't enough" {
  asked = "1w1w\r\rt"
  expect play(sunday_shuttle, asked).sees_all(["It promises 50.", ": 2 presses of U."])
  expect play(sunday_shuttle, "{asked}ut").sees_all(["It promises 90.", ": 1 press of U."])
  expect play(sunday_shuttle, "{asked}utut").sees("It promises 130.")
  expect not play(sunday_shuttle, "{asked}utut").sees("Way back")
}

test "the way back never stops at the end of the line, where T does nothing" {
  asked = "\rbr{"tg".repeat(17)}jt"
  expect play(sunday_shuttle, "{asked}u").sees_all(["End of the line", "Score 130 of"])
  expect play(sunday_shuttle, asked).sees(": 2 presses of U.")
  expect play(sunday_shuttle, "{asked}uut").sees("It promises 130.")
}

test "the way back counts a jump as one press of U, even if it brought the mark" {
  expect play(sunday_shuttle, "\r\rbrjt").sees(": 1 press of U.")
  expect play(sunday_shuttle, "\rtbr\r\rjt").sees(": 3 presses of U.")
  expect play(sunday_shuttle, "\rtbr\r\rjtuuut").sees("It promises 130.")
}
