import random
import ./careless
import ./lines

test "at the start of a line, the promise is its full score" {
  line = lines.all[each(0..lines.all.size)]
  var adviser = Adviser.new(line)
  expect adviser.advise(Trip.new(line)).promise == line.full_score()
}

test "from any position, promises never fall, are kept, and hold when asked for again" {
  set_time_limit(120s)
  seed = each(0..20)  // Each run makes dozens of searches.
  var rng = random.new(seed)
  line = lines.all[seed % lines.all.size]
  var trip = careless.play_until(line, rng.below(line.stations.size - 1), rng.below(9), edit rng)
  var adviser = Adviser.new(line), asked = List<(Trip, Int)>()
  while not trip.is_over() {
    advice = adviser.advise(trip)
    expect plan.final_score(trip, plan.coasting(trip)) is some(score) and advice.promise >= score
    asked.push((trip, advice.promise))
    trip = plan.after(trip, advice.step) else panic("the step was refused")
  }

  promises = asked.map(((_, promise)) => promise)
  expect promises.is_sorted() and promises.last() == trip.score()

  (earlier, promise) = asked[rng.below(asked.size)]
  expect adviser.advise(earlier).promise >= promise
}
