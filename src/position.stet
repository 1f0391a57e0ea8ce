// All that decides how a trip on a given line can go on, however it came about.
import ./rider { Passenger, Rider }
import ./trip { Trip }

pub data Position {
  station: Size,
  pushes_left: Size,
  riders: List<Rider>,
  waiting: List<Passenger>,
}

pub fn Position.new(trip: Trip) -> Position {
  Position {
    station: trip.station,
    pushes_left: trip.pushes_left,
    riders: trip.car.riders.sorted_by(rider => sort_key(rider)),
    waiting: trip.waiting.sorted_by(passenger => (Int(passenger.kind), passenger.stop)),
  }
}

// Coats keep the order that they boarded in, since that settles who springs into a disputed cell.
fn sort_key(rider: Rider) -> (Int, Int) {
  kind = rider.passenger.kind
  is_coat = kind.min_width < kind.width or kind.min_depth < kind.depth
  if is_coat { (-1, -1) } else { (rider.place.left, rider.place.top) }
}
