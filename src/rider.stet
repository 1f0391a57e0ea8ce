// The people who ride, and their stated sizes.
import ./grid { Direction, Rect }

type Span = Int where 1 <= it <= 2

// Ten points for each cell that the rider can't do without.
type Fare = Int where 10 <= it <= 40

// Width is along the car, and depth is across it. Nobody ever turns.
pub table Kind | width: Span | depth: Span | min_width: Span | min_depth: Span | fare: Fare {
  commuter     | 1           | 1           | 1               | 1               | 10
  puffer       | 2           | 2           | 1               | 1               | 10
  parka        | 2           | 2           | 2               | 1               | 20
  suitcase     | 2           | 1           | 2               | 1               | 20
  cello        | 1           | 2           | 1               | 2               | 20
  trunk        | 2           | 2           | 2               | 2               | 40
}

// `stop` is a station's index on the line.
pub data Passenger { kind: Kind, stop: Size }

// A passenger who has a place on the floor.
pub data Rider { passenger: Passenger, place: Rect }

// Whether the rider could be squeezed by another cell in that direction.
pub fn Rider.has_give(self, direction: Direction) -> Bool {
  if direction.is_lengthwise() {
    @place.width() > @passenger.kind.min_width
  } else {
    @place.depth() > @passenger.kind.min_depth
  }
}

// Whether the rider is below full size in that direction.
pub fn Rider.is_squeezed(self, direction: Direction) -> Bool {
  // A rider is squeezed just when their kind allows them to be a step larger.
  claim if has_stated_size(self) and @place.stretched(direction) returns place {
    result == has_stated_size(Rider { ..self, place })
  }

  if direction.is_lengthwise() {
    @place.width() < @passenger.kind.width
  } else {
    @place.depth() < @passenger.kind.depth
  }
}

pub spec fn has_stated_size(rider: Rider) -> Bool {
  kind = rider.passenger.kind
  kind.min_width <= rider.place.right - rider.place.left <= kind.width
    and kind.min_depth <= rider.place.bottom - rider.place.top <= kind.depth
}

pub spec fn is_rigid(passenger: Passenger) -> Bool {
  passenger.kind is :commuter | :suitcase | :cello | :trunk
}

pub spec fn are_apart(riders: [Rider]) -> Bool {
  every i in 0..riders.size {
    every j in 0..riders.size { i == j or not riders[i].place.overlaps(riders[j].place) }
  }
}

// Nobody stands on anybody else or in a wall, and everyone has a size that their kind allows.
pub spec fn is_legal(riders: [Rider], floor: Rect) -> Bool {
  are_apart(riders)
    and every rider in riders { floor.contains(rider.place) and has_stated_size(rider) }
}

// Luggage has just one size.
claim every rider: Rider {
  if rider.passenger.kind is :suitcase | :cello | :trunk and has_stated_size(rider) {
    rider.place.width() == rider.passenger.kind.width
      and rider.place.depth() == rider.passenger.kind.depth
  }
}

// A rider is worth ten points for each cell of their smallest size.
claim every kind: Kind { kind.fare == 10 * kind.min_width * kind.min_depth }

// Everyone needs a cell to themselves, and the longest car has 56.
pub proof fn fits_in_car(riders: [Rider], length: grid.CarLength) {
  require is_legal(riders, grid.floor_of(length))
  claim riders.size <= 56

  pigeonhole_in_range(riders, rider => 4 * rider.place.left + rider.place.top, 0, 56)
}
