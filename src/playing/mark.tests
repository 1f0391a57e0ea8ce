// The mark "with tips": which runs have it, through undo, restarts and jumps.
import ./player { escape, play, sunday_shuttle }

test "undoing a restart brings back the earlier run, marked as it was" {
  expect not play(sunday_shuttle, "1wtr").sees("with tips")
  marked = play(sunday_shuttle, "1wtru")
  expect marked.sees("with tips") and marked.sees("Score 10 of")
  expect not marked.sees("Tip:")
  expect play(sunday_shuttle, "1wtru").game().trip == play(sunday_shuttle, "1w").game().trip

  unmarked = play(sunday_shuttle, "1wrtu")
  expect not unmarked.sees("with tips") and unmarked.sees("Score 10 of")
  expect not play(sunday_shuttle, "t\r\r\r{escape}{sunday_shuttle}").sees("with tips")
}

test "a bookmark from a marked run earns no stars, even after a restart" {
  restart: List<Text> = ["r", "\r\r\r{escape}{sunday_shuttle}"]
  jumped = "{"tg".repeat(9)}b{each(restart)}j"
  expect play(sunday_shuttle, jumped).sees_all(["with tips", "Score 70 of"])
  list = play(sunday_shuttle, "{jumped}\r\r{escape}")
  expect list.sees("with tips") and not list.sees("★") and not list.sees("of 130")
}

test "undoing a jump takes away the mark that it brought, and no other" {
  expect play(sunday_shuttle, "wtbrju").screen == play(sunday_shuttle, "wtbr").screen
  expect play(sunday_shuttle, "wtbrjwu").sees("with tips")
  expect play(sunday_shuttle, "wbwjtu").sees_all(["with tips", "Score 20 of"])
  expect play(sunday_shuttle, "wtbwju").sees_all(["with tips", "Score 20 of"])
}

test "undoing a jump keeps the mark of a tip that came after it" {
  expect play(sunday_shuttle, "tbr1wjtu").sees_all(["with tips", "Score 10 of"])
  expect play(sunday_shuttle, "tbr1wjtu").game().trip.car.riders.size == 1
  list = play(sunday_shuttle, "tbr1wjtu\r\r\r{escape}")
  expect list.sees("10 with tips") and not list.sees("of 130")
}

test "undoing a jump takes its mark away if only another run had a tip" {
  expect not play(sunday_shuttle, "tbr1wju").sees("with tips")
  expect play(sunday_shuttle, "tbr1wju\r\r\r{escape}").sees("10 of 130")
  expect play(sunday_shuttle, "tbr1wjrtuu").sees("Score 10 of")
  expect not play(sunday_shuttle, "tbr1wjrtuu").sees("with tips")
}

test "a tip after a jump still counts once a restart has been undone" {
  expect play(sunday_shuttle, "tbr1wjtruu").sees_all(["with tips", "Score 10 of"])
}

test "a jump to an unmarked bookmark keeps the mark, until a restart" {
  expect play(sunday_shuttle, "wbtgj").sees_all(["with tips", "Score 10 of"])
  expect play(sunday_shuttle, "wbtgrj\r\r\r{escape}").sees("10 of 130")
}

test "a marked bookmark doesn't mark a run that's already in its position" {
  expect play(sunday_shuttle, "wtbrwj").game() == play(sunday_shuttle, "wtbrw").game()
}
