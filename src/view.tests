// Which key does what, and the pace of the walk off. playing/ has the tests of each other subject.
import ./lines
import ./playing/player {
  back_tab, concert_night, down, key_for_line, left, play, right, rush_hour, sample_keys, skip_walk,
  sunday_shuttle, up,
}

// Tries each key at a point in a game where no two jobs have the same effect.
fn all_do(keys: [Str], job: fn(edit Game)) -> Bool {
  opening = "\rw3{right}"
  var expected = copy play(rush_hour, opening).game()
  job(edit expected)
  keys.all(key => play(rush_hour, opening + key).game() == expected)
}

test "each key for choosing, moving, pushing and undoing works in every form that terminals send" {
  expect all_do([up, "\x1bOA", back_tab, "2"], (edit game) => game.choose(1))
  expect all_do([down, "\x1bOB", "\t", "4"], (edit game) => game.choose(3))
  expect all_do(["0"], (edit game) => game.choose(none))
  expect all_do([left, "\x1bOD"], (edit game) => game.cycle_spot(-1))
  expect all_do([right, "\x1bOC"], (edit game) => game.cycle_spot(1))
  expect all_do(["w", "W", "s", "S", " "], (edit game) => game.push(:straight))
  expect all_do(["a", "A"], (edit game) => game.push(:left))
  expect all_do(["d", "D"], (edit game) => game.push(:right))
  expect all_do(["u", "U", "\x7f", "\x08"], (edit game) => game.undo())
  expect all_do(["t", "T"], (edit game) => game.ask_for_tip())
  expect all_do(["r", "R"], (edit game) => game.restart())
  expect all_do(["b", "B"], (edit game) => game.set_bookmark())
}

test "capitals work too, and Tab goes along the queue" {
  expect play(sunday_shuttle, "3D").screen == play(sunday_shuttle, "3d").screen
  expect play(sunday_shuttle, "\t\t\t{back_tab}").screen == play(sunday_shuttle, "3").screen
}

test "Backspace undoes on a terminal that sends it as Ctrl-H" {
  expect play(sunday_shuttle, "a\x08").screen == play(sunday_shuttle).screen
}

test "the left arrow goes back along the doors, and clears a refusal" {
  expect play(concert_night, "{right}{left}").screen == play(concert_night).screen
  expect play(sunday_shuttle, "aa{left}").screen == play(sunday_shuttle, "a{right}").screen
  expect play(sunday_shuttle, "aa{left}").sees("Nobody would be stuck at Bank.")
}

test "no keys break the screen, or move the attendant off an open doorway" (choices: List<u8>) {
  var player = play(key_for_line(choices.size % lines.all.size))
  for choice in choices.first_items(60) {
    player.press(sample_keys[choice % sample_keys.size])
    expect player.game().trip.car.is_doorway(player.game().spot, player.game().reach())
  }
}

test "riders walk off a cell at a time, and a key cuts that short" {
  var player = play(sunday_shuttle, "5a\r")
  expect player.sees("║╭^o^╮  ·  ")
  player.wait(step_time)
  expect player.sees("║  ·  ╭^o^╮")
  player.wait(step_time)
  expect player.sees("╚════╡╭^o^╮     ╞════╝")
  player.wait(step_time)
  expect player.screen == play(sunday_shuttle, "5a\r{skip_walk}").screen
}
