// Asks the built program for a tip after every first push of every line. Those are the longest
// searches, so this times them too, and also tips that make three for their way back. It takes
// about 30 s. Run it with --thorough, since an unoptimized build can't make three in two seconds.
import /src/car { Aim }
import /src/game { Game }
import /src/line { Line }
import /src/lines
import ./player { Player }

const right = "\x1b[C"

table key_for(aim: Aim) -> Str {
  :left     => "a"
  :straight => "w"
  :right    => "d"
}

// The keys for each first push that isn't refused.
fn first_pushes(line: Line) -> List<Text> {
  var pushes = List<Text>()
  for who in 0..line.stations[0].waiting.size {
    var game = Game.new(line)
    game.choose(who)
    for steps in 0..game.trip.car.spots(game.reach()).size {
      for aim in Aim.all {
        var tried = copy game
        tried.push(aim)
        if tried.trip != game.trip { pushes.push("{who + 1}{right.repeat(steps)}{key_for(aim)}") }
      }

      game.cycle_spot(1)
    }
  }

  pushes
}

fn read_promise(screen: Str) -> Int? {
  (_, some(rest)) = screen.cut_text("It promises ") else return none
  (number, some(_)) = rest.cut('.') else return none
  number.to_int()
}

// Starts a fresh program, so that no earlier tip can help.
fn promise_after(keys: Str) -> Int {
  var player = Player.new()
  start = Clock.monotonic()
  player.press("{keys}t")
  loop {
    if read_promise(player.shown()) is some(promise) {
      time = Clock.monotonic() - start
      if time > 2s { panic("the tip after {keys} took {time}") }
      player.quit()
      return promise
    }

    player.read_more()
  }
}

// The way back has to pass thousands of jumps, between two positions whose tips fall short.
fn time_long_way_back() {
  var game = Game.new(lines.all[4])
  for aim in [Aim.left, :straight, :right] {
    game.choose(1)
    game.push(aim)
  }

  game.set_bookmark()
  game.push(:straight)
  game.ask_for_tip()
  for _ in 0..5000 {
    game.jump()
    game.push(:straight)
  }

  start = Clock.monotonic()
  game.ask_for_tip()
  time = Clock.monotonic() - start
  if game.tip?.way_back != 10_004 { panic("the way back doesn't lead to the start") }
  if time > 2s { panic("the tip after 10,000 steps took {time}") }
}

fn main() {
  time_long_way_back()
  for index, line in lines.all {
    promises = first_pushes(line).map(keys => promise_after("{index + 1}{keys}"))
    full = line.full_score()
    fair = promises.count(promise => 100 * promise >= 70 * full)
    good = promises.count(promise => 100 * promise >= 85 * full)
    if promises.is_empty() or fair < promises.size or 2 * good < promises.size {
      panic("{line.name} has a full score of {full}, and its tips promise only {promises}")
    }
  }

  // These fall short in Rush Hour, and so do the tips one and two undos back.
  for keys in ["52a2w2d", "54w5a1d"] {
    if promise_after(keys) == lines.all[4].full_score() { panic("{keys} needs no way back") }
  }
}
