// The stars, the verdict and the tally at the end of the line.
import random
import /src/lines
import /src/solutions
import ./openings { all_six }
import ./player { airport_link, first_snow, key_for_line, play, right, skip_walk, sunday_shuttle }

test "the end of the line gives a tally, and the menu keeps the best score" {
  run = "www\r\r\r"
  expect play(sunday_shuttle, run).sees("Carried: 3    Missed stops: 0    Left on a platform: 10")
  expect play(sunday_shuttle, "{run}w0d").screen == play(sunday_shuttle, "{run}{skip_walk}").screen
  expect play(sunday_shuttle, "{run}\r{sunday_shuttle}\r\r\r\r").sees("☆ ☆ ☆  30 of 130")
}

test "each arrival counts its own missed stops, and the tally counts them all" {
  expect play(first_snow, "5w5a2a\r\r").sees("and 1 missed this stop!")
  expect play(first_snow, "5w5a2a\r\r\r").sees("Carried: 3    Missed stops: 2")
}

test "riders who are jammed in at the last station are marked, and have missed their stop" {
  screen = play(
    airport_link,
    "5{right}a3d3{right}d1{right}a1d1a\r3a4{right}w2d\r4{right}w\r{skip_walk}",
  ).screen
  expect screen.count("!D!") == 3 and screen.contains("Missed stops: 9")
}

test "just under half of the full score earns no star, and one more rider earns one" {
  expect play(sunday_shuttle, "{all_six}\r\r\r")
    .sees_all(["Score 60 of", "☆ ☆ ☆", "The complaints desk would like a word."])
  expect play(sunday_shuttle, "{all_six}\rw\r\r")
    .sees_all(["Score 70 of", "★ ☆ ☆", "They got there. Some of them."])
}

test "a run with tips gets its verdict, but no stars are shown" {
  player = play(sunday_shuttle, "{all_six}\rwt\r\r")
  expect player.sees_all([
    "Score 70 of",
    "A run with tips earns no stars.",
    "They got there. Some of them.",
  ])
  expect not player.sees("★") and not player.sees("☆")
}

test "two stars blame a missed stop if nobody was left on a platform" {
  most = "wawwdw\r{right}awwd\rww"
  expect play(sunday_shuttle, "{most}w\r").sees_all([
    "Score 110 of",
    "★ ★ ☆",
    "A good run, but not everyone got off at their stop.",
    "Carried: 13    Missed stops: 1    Left on a platform: 0",
  ])

  expect play(sunday_shuttle, "{most}\r").sees_all([
    "Score 100 of",
    "★ ★ ☆",
    "A good run, but there was room for one more.",
    "Left on a platform: 1",
  ])
}

test "a verdict agrees with the tally below it" (seed: u16) {
  // Everyone is tried at the door, so that most of these runs carry all or nearly all.
  pushes: List<Text> = ["w", "a", "d", "{right}w"]
  var rng = random.new(seed), keys = ""
  for waiting in [6, 4, 3] {
    for _ in 0..3 * waiting { keys.add(pushes[rng.below(pushes.size)]) }
    keys.add("\r")
  }

  player = play(sunday_shuttle, keys)
  is_all_carried = player.sees("Left on a platform: 0")
  is_none_missed = player.sees("Missed stops: 0")
  is_good_run = player.sees("★ ★ ☆")
  expect player.sees("room for one more") == (is_good_run and not is_all_carried)
  expect player.sees("not everyone got off") == (is_good_run and is_all_carried)
  expect not (player.sees("not everyone got off") and is_none_missed)
  expect player.sees("Everyone carried") == (is_all_carried and is_none_missed)
}

test "every line can be played to three stars from the keyboard, with its queues in view" {
  index = each(0..lines.all.size)
  var player = play(key_for_line(index))
  steps = solutions.perfect_plan(lines.all[index]) else panic("it has no perfect run")
  for step in steps {
    trip = player.game().trip
    last = trip.line.stations[trip.line.stations.size - 1]
    expect player.sees("{last.name} ↑↓")
    expect trip.waiting.sum(passenger => passenger.kind.width * 5 + 1) + 7 <= 80
    player.type_step(step)
  }

  expect player.sees("★ ★ ★") and player.sees("Missed stops: 0    Left on a platform: 0")
}
