// Windows of other sizes than 80×24.
import /src/app { App }
import ./player { Player, from_list, play, sample_keys, sunday_shuttle }

test "a screen of any size can be drawn" (columns: u8, rows: u8) {
  player = Player.new(App.new(), (Int(columns), Int(rows)))
  expect player.sees("Sunday Shuttle") == (columns >= 80 and rows >= 24)
}

test "Enter doesn't run a line behind the notice about a small window" {
  var player = Player.new(App.new(), (80, 23))
  player.press("\r\r\r\r")
  expect player.sees("Enlarge the window")
  player.resize((80, 24))
  expect player.screen == from_list().screen
  player.press("{sunday_shuttle}w")
  expect player.screen == play(sunday_shuttle, "w").screen
}

test "whatever was on the screen, no key changes it while it's hidden" (choices: List<u8>) {
  var player = from_list()
  for choice in choices.first_items(20) { player.press(sample_keys[choice % sample_keys.size]) }

  before = player.app
  player.resize(each((79, 24), (80, 23), (1, 1)))
  for key in sample_keys {
    player.press(key)
    expect player.app == before
  }
}

test "a larger window has the same page in its middle, and is blank around it" {
  var player = play(sunday_shuttle, "w")
  page = player.screen.split('\n').map(row => " ".repeat(10) + row)
  margin = List.filled(3, "")
  player.resize((100, 30))
  expect player.screen.split('\n').map(row => row.pad_end(100))
    == (margin + page + margin).map(row => row.pad_end(100))
}
