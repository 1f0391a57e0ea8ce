import random
import ./car { Aim }
import ./plan
import ./solutions
import ./trip { Trip }

test "every line can be run with everyone carried and no stop missed" {
  route = all[each(0..all.size)]
  steps = solutions.perfect_plan(route) else panic("it has no perfect run")
  var run = Trip.new(route)
  for step in steps { run = plan.after(run, step) else panic("a step was refused") }

  expect run.is_over() and run.car.riders.is_empty()
  expect run.score() == route.full_score()
}

test "stations have their letters, stops lie ahead, and doors are in the walls" {
  route = all[each(0..all.size)]
  for index, halt in route.stations {
    expect Int(halt.name[0]) == Int('A') + index
    expect halt.waiting.all(passenger => index < passenger.stop < route.stations.size)
    expect not route.open_doors(index).is_empty()
  }

  expect route.doors.all(door => 0 <= door.left <= route.length - grid.door_width)
}

// Checks the floor cell by cell, without the rules' own geometry.
fn is_floor_sound(run: Trip) -> Bool {
  var taken = Set<(Int, Int)>()
  for standing in run.car.riders {
    for column in standing.place.left..standing.place.right {
      for row in standing.place.top..standing.place.bottom {
        if taken.has((column, row)) { return false }
        if not (0 <= column < run.line.length and 0 <= row < 4) { return false }
        taken.add((column, row))
      }
    }
  }

  true
}

test "careless play keeps the floor sound, and accounts for every rider and point" (seed: u16) {
  var rng = random.new(seed)
  var run = Trip.new(all[rng.below(all.size)]), expected_score = 0, aboard = 0
  while not run.is_over() {
    for _ in 0..30 {
      who = rng.below(run.waiting.size + 1)
      passenger = copy run.waiting.get(who)  // Past the end of the queue, it's a nudge.
      spots = run.car.spots(passenger?.kind.width else 1)
      (spot, aim) = (spots[rng.below(spots.size)], Aim.all[rng.below(3)])
      before = run
      {
        if passenger is none { run.nudge(spot, aim) } else { run.board(who, spot, aim) }
      } catch _ {
        expect run == before
        continue
      }

      expect is_floor_sound(run)
      if passenger is some(boarded) {
        aboard += 1
        expected_score += boarded.kind.fare
      }
    }

    foreseen = run.stuck_next()
    aboard -= run.depart().exits.size
    expect run.car.riders.size == aboard and is_floor_sound(run)

    overdue = run.car.riders
      .map(standing => standing.passenger)
      .filter(passenger => passenger.stop <= run.station)
    expect foreseen.map(standing => standing.passenger) == overdue
    for passenger in overdue {
      if passenger.stop == run.station { expected_score -= 2 * passenger.kind.fare }
    }

    expect run.score() == expected_score
  }
}

test "stars begin at half, three quarters and all of the full score" {
  expect all[0].full_score() == 130
  expect [-10, 64, 65, 97, 98, 129, 130].map(score => all[0].stars(score)) == [0, 0, 1, 1, 2, 2, 3]
}

// These are counted by hand. Nobody can be pushed at the last station.
const allowances: List<List<Int>> = [
  [8, 6, 5, 0],
  [8, 7, 7, 0],
  [8, 7, 6, 0],
  [9, 7, 8, 6, 0],
  [10, 10, 9, 9, 8, 0],
]

test "each station allows its own pushes, however many were left at the one before" {
  index = each(0..all.size)
  does_board = each(false, true)
  var run = Trip.new(all[index])
  for allowance in allowances[index] {
    expect run.pushes_left == allowance
    if run.is_over() { break }
    if does_board and run.station == 0 { run.board(0, run.car.spots(1)[0], :straight) }
    _ = run.depart()
  }
}

test "exactly three quarters of the full score earns two stars" {
  route = Line { ..all[0], stations: [station("A", :bottom, "trunk:B"), terminus("B")] }
  expect [19, 20, 29, 30, 39, 40].map(score => route.stars(score)) == [0, 1, 1, 2, 2, 3]
}
