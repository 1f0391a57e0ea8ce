// The attendant's moves, for claims to name: where each one leaves every rider, or why it's
// refused. None of this is built, and it's kept apart from the code in car.stet that it checks.
import ./car { Aim, Car, Refusal, Spot }
import ./grid { Direction, Rect, Side, car_depth, floor_of, max_car_length, wall_row }
import ./push { Push, crowd_after, is_allowed, is_possible, refused_only_if_impossible }
import ./rider { Passenger, Rider }
import ./spring { sprung }

// Boarding is a push inward on the newcomer for each cell of their depth, and then one to the side
// if that's the aim. Coats spring back only after the last of those.
pub spec fn boarded(car: Car, passenger: Passenger, spot: Spot, aim: Aim) -> [Rider] fails Refusal {
  if not is_open(car, spot, passenger.kind.width) { fail :out_of_reach }

  floor = floor_of(car.length)
  newcomer = car.riders.size
  proof rider.fits_in_car(car.riders, car.length)
  var crowd = car.riders + [Rider { passenger, place: outside(passenger, spot) }]
  crowd = pushes(crowd, floor, newcomer, inward(spot.side), passenger.kind.depth) else fail :jammed
  if sideways(aim) is some(direction) {
    crowd = one_push(crowd, floor, newcomer, direction) else fail :no_room_to_side
  }

  sprung(crowd, floor)
}

// Where a passenger starts: at full size, with the floor just ahead of them.
spec fn outside(passenger: Passenger, spot: Spot) -> Rect {
  require 0 <= spot.column <= max_car_length

  (left, right) = (spot.column, spot.column + passenger.kind.width)
  match spot.side {
    :top => Rect { left, right, top: -passenger.kind.depth, bottom: 0 }
    :bottom => Rect { left, right, top: car_depth, bottom: car_depth + passenger.kind.depth }
  }
}

// Where a passenger would be at full size, with the door just behind them.
pub spec fn inside(passenger: Passenger, spot: Spot) -> Rect {
  require 0 <= spot.column <= max_car_length

  (left, right) = (spot.column, spot.column + passenger.kind.width)
  match spot.side {
    :top => Rect { left, right, top: 0, bottom: passenger.kind.depth }
    :bottom => Rect { left, right, top: car_depth - passenger.kind.depth, bottom: car_depth }
  }
}

// A nudge is one push on whoever stands at the spot, and then coats spring back.
pub spec fn nudged(car: Car, spot: Spot, aim: Aim) -> [Rider] fails Refusal {
  if not is_open(car, spot, 1) { fail :out_of_reach }
  first = car.riders.find_where(rider => stands_at(rider, spot)) else fail :nobody_there

  floor = floor_of(car.length)
  direction = sideways(aim) else inward(spot.side)
  crowd = one_push(car.riders, floor, first, direction) else fail :jammed
  if sprung(crowd, floor) == car.riders { fail :springs_back }
  sprung(crowd, floor)
}

// The `width` cells of wall that start at the spot are all in the car, and all in one open door.
pub spec fn is_open(car: Car, spot: Spot, width: Int) -> Bool {
  row = wall_row(spot.side)
  last = spot.column + width - 1
  0 <= spot.column
    and last < car.length
    and any door in car.open_doors { door.has_cell(spot.column, row) and door.has_cell(last, row) }
}

// The passenger fits through the door, and nobody is on the floor that they'd step onto.
pub spec fn is_clear(car: Car, passenger: Passenger, spot: Spot) -> Bool {
  is_open(car, spot, passenger.kind.width)
    and every rider in car.riders { not rider.place.overlaps(inside(passenger, spot)) }
}

// The rider is on the cell of floor that's just inside the spot.
pub spec fn stands_at(rider: Rider, spot: Spot) -> Bool {
  rider.place.has_cell(spot.column, if spot.side is :top { 0 } else { car_depth - 1 })
}

// Pushes the rider at `first` by one cell. It's none if the chain can't yield.
pub spec fn one_push(riders: [Rider], floor: Rect, first: Int, direction: Direction) -> [Rider]? {
  // No step of a boarding or a nudge jams if the crowd had some way to let that rider move.
  claim if result is none and riders.get(first) is some(rider) {
    every after: List<Rider> {
      if is_possible(Push { riders, floor, first: rider, direction }, after) {
        after[first] == rider
      }
    }
  }

  push = Push { riders, floor, first: try riders.get(first), direction }
  prove every after: List<Rider> {
    if is_possible(push, after) and after[first] != push.first { is_allowed(push) }
  } by {
    refused_only_if_impossible(push, after, first)
  }

  if is_allowed(push) { crowd_after(push) } else { none }
}

// That many pushes in a row. It's none if any of them jams.
pub spec fn pushes(
  riders: [Rider],
  floor: Rect,
  first: Int,
  direction: Direction,
  count: Int,
) -> [Rider]? {
  require riders.size <= Size.max_items()
  claim if result is some(crowd) { crowd.size == riders.size }

  if count <= 0 { return riders }
  one_push(try pushes(riders, floor, first, direction, count - 1), floor, first, direction)
}

pub spec fn inward(side: Side) -> Direction {
  if side is :top { :down } else { :up }
}

pub spec fn sideways(aim: Aim) -> Direction? {
  match aim {
    :left => :left
    :right => :right
    :straight => none
  }
}
