// Q, and the question that it asks.
import extra/tui { Key, Mods }
import /src/app { App }
import ./player {
  Player, escape, from_list, play, sample_keys, skip_walk, sunday_shuttle, wandering,
}

const quit_question = "Quit? Nothing is saved."

// Plays those of `wandering`, and skips any walk off, which the next key would otherwise end.
fn app_after(choices: [u8]) -> App {
  keys = choices.first_items(12).map(choice => wandering[choice % wandering.size]).join("")
  play(sunday_shuttle, keys + skip_walk).app
}

test "Q asks first, in a game, at its end and on the list, and Y quits" {
  openings: List<Text> = [
    "{sunday_shuttle}1wt",
    "{sunday_shuttle}\r\r\r",
    "{sunday_shuttle}1wt{escape}",
    "",
  ]
  var player = from_list(each(openings) + each("q", "Q"))
  expect not player.has_quit()
  expect player.text_rows() == [quit_question, "Y quit   Any other key back"]
  player.press(each("y", "Y"))
  expect player.has_quit()
}

test "another key takes the question away, and leaves the game and its tip as they were" {
  player = play(sunday_shuttle, "1wtq{each("w", "q", "\r", escape)}")
  expect not player.has_quit() and player.screen == play(sunday_shuttle, "1wt").screen
  expect player.sees_all(["Score 10 of", "7 pushes left", "Tip: "])
}

test "Y does nothing when no question is showing" {
  openings: List<Text> = ["", sunday_shuttle, "{sunday_shuttle}qq", "{sunday_shuttle}?q"]
  opening = each(openings)
  expect not from_list("{opening}y").has_quit()
  expect from_list("{opening}y").screen == from_list(opening).screen
  expect not play(sunday_shuttle, "{each("?", "l")}y").has_quit()
}

test "Q quits from a window that's too small, even if the help or the question was open" {
  var player = from_list(each("?", "q"))
  player.resize((79, 24))
  expect player.sees("or press Q")
  player.press(each("q", "Q"))
  expect player.has_quit()
}

test "Y doesn't answer a question that's hidden by a small window" {
  var player = from_list("q")
  player.resize((79, 24))
  player.press("y")
  player.resize((80, 24))
  expect player.sees(quit_question) and not player.has_quit()
}

test "wherever the player is, no one key but Ctrl-C ends the program" (choices: List<u8>) {
  start = app_after(choices)
  for byte in u8(0)..128 {
    if byte == '\x03' { continue }

    var player = Player.new(start)
    player.press("{Char(byte)}")
    expect not player.has_quit()
  }
}

test "wherever the player is, Q and any key but Y change nothing" (
  choices: List<u8>,
  key: Key,
  mods: Mods,
) {
  if (key, mods) is (:char('y' | 'Y'), :plain) | (:char('c'), :ctrl) { return }
  before = app_after(choices)
  var player = Player.new(before)
  player.press("q")
  player.press_key(key, mods)
  expect not player.has_quit() and player.app == before

  for other in sample_keys {
    player.press("q{other}")
    expect not player.has_quit() and player.app == before
  }
}
