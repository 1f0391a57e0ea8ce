import random
import ./careless
import ./lines

test "the search finds a perfect run of the first line by itself" {
  start = Trip.new(lines.all[0])
  expect plan.final_score(start, find_plan(start)) == 130
}

test "with few pushes left at the last boarding, no play beats the search's" (seed: u16) {
  var rng = random.new(seed)
  line = lines.all[rng.below(lines.all.size)]
  trip = careless.play_until(line, line.stations.size - 2, rng.below(4), edit rng)
  expect plan.final_score(trip, find_plan(trip)) == careless.best_ending(trip)
}

test "a plan spends no push for nothing at the last boarding" {
  var trip = Trip.new(lines.all[0])
  for _ in 0..2 { _ = trip.depart() }
  expect find_plan(trip) is [:board(_, _, _), :board(_, _, _), :board(_, _, _), :close_doors]
}

test "an endgame is played as well as it can be where the beam alone falls short" {
  var rng = random.new(309)
  trip = careless.play_until(lines.all[4], 4, 3, edit rng)
  expect plan.final_score(trip, find_plan(trip)) == careless.best_ending(trip)
}
