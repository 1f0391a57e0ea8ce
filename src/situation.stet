// A situation is all that decides how a trip on a given line can go on. It leaves out the score and
// the order of the queue, so a plan that can be played from one trip can be played from any other
// in the same situation.
//
// Tips rely on this sameness, to file their plans and to keep a search from repeating itself. J
// relies on the stricter one in position.stet.
import ./rider { Passenger, Rider }
import ./trip { Trip }

pub data Situation {
  station: Size,
  pushes_left: Size,
  riders: List<Rider>,
  waiting: List<Passenger>,
}

pub fn Situation.new(trip: Trip) -> Situation {
  Situation {
    station: trip.station,
    pushes_left: trip.pushes_left,
    riders: trip.car.riders.sorted_by(rider => sort_key(rider)),
    waiting: in_order(trip.waiting),
  }
}

pub fn in_order(passengers: [Passenger]) -> List<Passenger> {
  passengers.sorted_by(passenger => (Int(passenger.kind), passenger.stop))
}

// Coats keep the order that they boarded in, since that settles who springs into a disputed cell.
fn sort_key(rider: Rider) -> (Int, Int) {
  kind = rider.passenger.kind
  is_coat = kind.min_width < kind.width or kind.min_depth < kind.depth
  if is_coat { (-1, -1) } else { (rider.place.left, rider.place.top) }
}
