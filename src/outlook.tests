import random
import ./careless
import ./lines
import ./plan

test "the risk at the next station is just what's missed there" (seed: u16) {
  var rng = random.new(seed)
  line = lines.all[rng.below(lines.all.size)]
  var trip = careless.play_until(line, rng.below(line.stations.size - 1), rng.below(3), edit rng)
  risk = Outlook.new(line).risk(trip.car.riders, trip.station)
  before = trip.score()
  _ = trip.depart()
  expect trip.score() == before - 2 * risk.next
}

test "with no coats to spring back, the later risk is exact too" (seed: u16) {
  var rng = random.new(seed)
  var line = copy lines.all[rng.below(lines.all.size)]
  for edit station in line.stations {
    station.waiting.retain(passenger => passenger.kind is not :puffer | :parka)
  }

  trip = careless.play_until(line, rng.below(line.stations.size - 1), rng.below(3), edit rng)
  risk = Outlook.new(line).risk(trip.car.riders, trip.station)
  expect plan.final_score(trip, plan.coasting(trip)) == trip.score() - 2 * (risk.next + risk.later)
}
