// A position is what a bookmark saves: the station, the car, the queue in its order, the pushes
// left and the score.
//
// J relies on this sameness, to do nothing when the player is already at the bookmark. Tips rely on
// the looser one in situation.stet.
import ./situation { Situation, in_order }
import ./trip { Trip }

// Whether two trips on a line are in the same position. Unlike `==`, this ignores the order of past
// events, where that decides nothing.
pub fn is_same(a: Trip, b: Trip) -> Bool {
  claim if a == b { result }
  claim if result {
    a.station == b.station
      and a.pushes_left == b.pushes_left
      and a.waiting == b.waiting
      and a.score() == b.score()
      and is_permutation(a.car.riders, b.car.riders)
      and is_permutation(a.carried, b.carried)
      and is_permutation(a.missed, b.missed)
  }

  proof permutation_sum(a.carried, b.carried, passenger => passenger.kind.fare)
  proof permutation_sum(a.missed, b.missed, passenger => passenger.kind.fare)
  Situation.new(a) == Situation.new(b)
    and a.waiting == b.waiting
    and in_order(a.carried) == in_order(b.carried)
    and in_order(a.missed) == in_order(b.missed)
}
