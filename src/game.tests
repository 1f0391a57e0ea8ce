import ./lines
import ./solutions

// This line's first platform has commuter, puffer, parka, commuter, puffer and commuter, and its
// open door is at columns 1 and 2.
fn first_snow() -> Game { Game.new(lines.all[1]) }

test "the attendant steps over when a wide rider is chosen" {
  var game = first_snow()
  game.cycle_spot(1)
  expect game.spot.column == 2
  game.choose(1)
  expect game.spot.column == 1
}

test "choices and spots wrap around, and a number with nobody at it is ignored" {
  var game = first_snow()
  game.cycle_choice(-1)
  expect game.choice is none
  game.cycle_choice(-1)
  game.choose(6)
  expect game.choice == 5
  game.cycle_spot(-1)
  expect game.spot.column == 2
}

test "after the last rider boards, the attendant's hands are empty" {
  var game = Game.new(lines.all[0])
  game.close_doors()
  game.close_doors()
  for _ in 0..3 { game.push(:straight) }
  expect game.trip.waiting.is_empty() and game.choice is none
}

test "a push reports who moved, and a refusal reports why" {
  var game = first_snow()
  game.push(:left)
  game.choose(2)
  game.push(:straight)
  expect game.outcome == :pushed(game.trip.car.riders[1..])
  game.choose(none)
  game.push(:left)
  expect game.outcome == :refused(:jammed)
}

test "undo takes back a restart, a departure and a push, and skips a refusal" {
  var game = first_snow()
  start = game.trip
  game.push(:left)
  boarded = game.trip
  game.choose(none)
  game.push(:left)
  game.close_doors()
  departed = game.trip
  game.restart()
  game.restart()
  for expected in [departed, boarded, start, start] {
    game.undo()
    expect game.trip == expected
  }
}

test "a rider who takes the place of one just like them counts as moved" {
  var game = Game.new(lines.all[0])
  game.push(:straight)
  game.push(:straight)
  expect game.outcome == :pushed(game.trip.car.riders)
}

test "undo goes all the way back through a long game" {
  var game = first_snow(), history = List<Trip>()
  for _ in 0..100 {
    history.push(game.trip)
    game.push(:straight)
    history.push(game.trip)
    game.close_doors()
    history.push(game.trip)
    game.restart()
  }

  for expected in reverse history {
    game.undo()
    expect game.trip == expected
  }
}

test "the attendant keeps to their wall when both sides are open" {
  var both_sides = copy lines.all[1]
  both_sides.stations[0].sides = [:top, :bottom]
  var game = Game.new(both_sides)
  game.cycle_spot(each(0..4))
  side = game.spot.side
  game.choose(1)
  expect game.spot == Spot { side, column: 1 }
}

test "nothing more happens at the end of the line" {
  var game = first_snow()
  for _ in 0..3 { game.close_doors() }
  ended = game
  game.push(:straight)
  game.close_doors()
  expect game == ended and game.trip.stuck_next().is_empty()
}

fn with_tip() -> Game {
  var game = Game.new(lines.all[4])
  game.ask_for_tip()
  game
}

test "a tip chooses its rider and spot, marks the run, and leaves the trip alone" {
  game = with_tip()
  trunk = Passenger { kind: :trunk, stop: 5 }
  expect game.tip?.step == :board(trunk, Spot { side: :bottom, column: 7 }, :left)
  expect game.choice == 3 and game.spot.column == 7 and game.is_marked()
  expect game.trip == Trip.new(lines.all[4]) and game.past.is_empty()
}

test "a tip goes away with another rider, another spot, a move or a restart" {
  var game = with_tip()
  match each(0..6) {
    0 => game.choose(0)
    1 => game.choose(none)
    2 => game.cycle_spot(1)
    3 => game.push(:straight)
    4 => game.close_doors()
    else => game.restart()
  }

  expect game.tip is none
}

test "a tip stays through whatever changes nothing" {
  var game = first_snow()
  game.ask_for_tip()
  before = game
  game.choose(1)
  game.choose(8)
  game.cycle_spot(1)  // A puffer coat has just one spot here.
  game.undo()
  game.ask_for_tip()
  expect game == before and game.tip is not none
}

test "undo keeps the mark within a run, and gives an earlier run its own" {
  var game = first_snow()
  game.push(:straight)
  game.restart()
  game.push(:straight)
  game.close_doors()
  game.ask_for_tip()
  game.restart()
  expect not game.is_marked()
  for is_marked in [true, true, true, false, false] {
    game.undo()
    expect game.is_marked() == is_marked and game.tip is none
  }
}

test "a restart clears the mark even before the first move, and can be undone" {
  var game = with_tip()
  game.restart()
  expect not game.is_marked()
  game.undo()
  expect game.is_marked() and game.past.is_empty()
}

type Action =
  | ask
  | follow
  | choose(u8)
  | move_on
  | push(Aim)
  | close_doors
  | undo
  | restart
  | bookmark
  | jump

type Actions = List<Action> where it.size <= 30

fn Game.act(edit self, action: Action) {
  match action {
    :ask => @ask_for_tip()
    :follow => if @tip is some(tip) { @take_step(tip.step) }
    :choose(steps) => @cycle_choice(steps)
    :move_on => @cycle_spot(1)
    :push(aim) => @push(aim)
    :close_doors => @close_doors()
    :undo => @undo()
    :restart => @restart()
    :bookmark => @set_bookmark()
    :jump => @jump()
  }
}

// What T would promise.
fn promise_of(take game: Game) -> Int? {
  game.ask_for_tip()
  game.tip?.promise
}

test "in any game, a promise never shrinks and the way back leads to a perfect tip" (
  actions: Actions,
) {
  var game = Game.new(lines.all[actions.size % 3]), asked = List<(Trip, Int)>()
  full = game.trip.line.full_score()
  for action in actions {
    game.act(action)
    tip = game.tip else continue
    expect asked.all(((trip, promise)) => trip != game.trip or promise <= tip.promise)
    expect (tip.way_back is none) == (tip.promise == full)
    asked.push((game.trip, tip.promise))

    var rewound = copy game
    for undos in 0..(tip.way_back else 0) {
      expect not asked.has((rewound.trip, full)) and rewound.trip != Trip.new(game.trip.line)
      if 1 <= undos <= 2 { expect promise_of(rewound) != full }
      rewound.undo()
    }

    expect promise_of(rewound) == full
  }
}

test "a bookmark leaves the tip, the refusal and the steps to undo as they are" {
  var game = first_snow()
  game.push(:left)
  game.choose(none)
  if each(true, false) { game.ask_for_tip() } else { game.push(:left) }
  before = game
  game.set_bookmark()
  expect game.bookmark?.trip == before.trip and Game { ..game, bookmark: none } == before
}

// Checks who and where the attendant is left with, after U or J has changed the trip.
fn expect_choice_kept(before: Game, after: Game) {
  queue = after.trip.waiting.size
  expect after.choice == match before.choice {
    _ if queue == 0 => none
    some(who) => min(who, queue - 1)
    none => if before.trip.waiting.is_empty() { 0 } else { none }
  }

  open = after.trip.car.spots(after.reach())
  distance = (after.spot.column - before.spot.column).abs()
  expect open.has(after.spot) and (after.spot == before.spot) == open.has(before.spot)
  expect open.all(spot => (spot.column - before.spot.column).abs() >= distance)
}

test "in any game, U and J keep the choice and the spot as far as they can" (actions: Actions) {
  var game = Game.new(lines.all[actions.size % lines.all.size])
  game.set_bookmark()
  for action in actions {
    if action is not :ask { game.act(action) }

    // This tries each rider and empty hands, at one spot after another.
    var before = copy game
    for _ in 0..=game.trip.waiting.size {
      before.cycle_choice(1)
      before.cycle_spot(1)
      for key in [Action.undo, :jump] {
        var after = copy before
        after.act(key)
        if after.trip != before.trip { expect_choice_kept(before, after) }
      }
    }
  }
}

fn Game.take_steps(edit self, steps: [Step]) {
  for step in steps {
    @choose_for(step)
    @take_step(step)
  }
}

// Plays the first steps of Rush Hour's perfect run, with no tips.
fn rush_hour_after(count: Size) -> Game {
  var game = Game.new(lines.all[4])
  steps = solutions.perfect_plan(game.trip.line) else panic("it has no perfect run")
  game.take_steps(steps[..count])
  game
}

test "a promise is carried back through pushes and departures, with no tip asked on the way" {
  var game = rush_hour_after(26)
  game.ask_for_tip()
  expect game.tip?.promise == 580
  for _ in 0..each(1, 12, 25) { game.undo() }
  game.ask_for_tip()
  expect game.tip?.promise == 580
}

test "closing the doors too early in Rush Hour costs one press of U, and not the run" {
  var game = rush_hour_after(30)
  game.close_doors()
  game.ask_for_tip()
  expect game.tip?.way_back == 1
  game.undo()
  game.ask_for_tip()
  expect game.tip?.promise == 580
}

test "the way back counts on a plan that the undos will carry back past a jump" {
  // The search finds the rest of the perfect run after 26 of its steps, but not after 25.
  var game = Game.new(lines.all[4])
  steps = solutions.perfect_plan(game.trip.line) else panic("it has no perfect run")

  // Leaving out one commuter for Bourse comes to the same situation, with ten points less.
  game.take_steps(steps[..3] + steps[4..25])
  game.set_bookmark()
  game.restart()
  game.take_steps(steps[..25])
  game.jump()
  game.take_steps(steps[25..26])
  game.ask_for_tip()
  expect game.tip?.promise == 570 and game.tip?.way_back == 2

  for _ in 0..2 { game.undo() }
  expect promise_of(game) == 580
}

test "a push that gained nothing isn't tipped after it's undone" {
  var game = Game.new(lines.all[0])
  for _ in 0..2 { game.close_doors() }
  for _ in 0..3 { game.push(:straight) }
  game.push(:left)
  expect game.trip.pushes_left == 1
  game.ask_for_tip()
  game.undo()
  game.ask_for_tip()
  expect game.tip?.step == :close_doors and game.tip?.promise == 30
}

test "in any game, undoing a move leaves a promise no lower" (actions: Actions) {
  var game = Game.new(lines.all[actions.size % 3])
  for action in actions {
    if action is not :ask | :undo | :restart { game.act(action) }
  }

  var promised: Int? = none
  while game.past.last()?.change is some(:move(_)) {
    if game.past.size % 2 == 0 { game.ask_for_tip() }
    if game.tip is some(tip) {
      expect tip.promise >= (promised else tip.promise)
      promised = tip.promise
    }

    game.undo()
  }
}

type Aims = List<Aim> where it.size <= 4

test "after a departure that's too early, no shorter way back would do" (aims: Aims) {
  var game = Game.new(lines.all[aims.size % 2])
  for aim in aims { game.push(aim) }
  for _ in 0..each(1, 2) { game.close_doors() }
  game.ask_for_tip()
  way_back = game.tip?.way_back else panic("people were left behind")

  full = game.trip.line.full_score()
  for undos in 1..=way_back {
    game.undo()
    if undos <= 2 or undos == way_back { expect (promise_of(game) == full) == (undos == way_back) }
  }
}
