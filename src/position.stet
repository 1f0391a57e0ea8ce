// All that decides how a trip on a given line can go on, however it came about.
import ./rider { Passenger, Rider }
import ./trip { Trip }

pub data Position {
  station: Size,
  pushes_left: Size,
  riders: List<Rider>,
  waiting: List<Passenger>,
}

pub fn Position.new(trip: Trip) -> Position {
  Position {
    station: trip.station,
    pushes_left: trip.pushes_left,
    riders: trip.car.riders.sorted_by(rider => sort_key(rider)),
    waiting: in_order(trip.waiting),
  }
}

// Whether two trips on a line differ at most in the order of past events, where that decides
// nothing.
pub fn is_same(a: Trip, b: Trip) -> Bool {
  claim if a == b { result }
  claim if result {
    a.station == b.station
      and a.pushes_left == b.pushes_left
      and a.waiting == b.waiting
      and a.score() == b.score()
      and is_permutation(a.car.riders, b.car.riders)
      and is_permutation(a.carried, b.carried)
      and is_permutation(a.missed, b.missed)
  }

  proof permutation_sum(a.carried, b.carried, passenger => passenger.kind.fare)
  proof permutation_sum(a.missed, b.missed, passenger => passenger.kind.fare)
  Position.new(a) == Position.new(b)
    and a.waiting == b.waiting
    and in_order(a.carried) == in_order(b.carried)
    and in_order(a.missed) == in_order(b.missed)
}

fn in_order(passengers: [Passenger]) -> List<Passenger> {
  passengers.sorted_by(passenger => (Int(passenger.kind), passenger.stop))
}

// Coats keep the order that they boarded in, since that settles who springs into a disputed cell.
fn sort_key(rider: Rider) -> (Int, Int) {
  kind = rider.passenger.kind
  is_coat = kind.min_width < kind.width or kind.min_depth < kind.depth
  if is_coat { (-1, -1) } else { (rider.place.left, rider.place.top) }
}
