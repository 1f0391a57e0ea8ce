// The attendant's moves, for claims to name: where each one leaves every rider, or why it's
// refused. None of this is built, and it's kept apart from the code in car.stet that it checks.
import ./car { Aim, Car, Refusal, Spot }
import ./grid { Direction, Rect, Side, car_depth, floor_of, wall_row }
import ./push { Push, crowd_after, is_allowed }
import ./rider { Rider }
import ./spring { sprung }

// A nudge is one push on whoever stands at the spot, and then coats spring back.
pub spec fn nudged(car: Car, spot: Spot, aim: Aim) -> [Rider] fails Refusal {
  if not is_open(car, spot, 1) { fail :out_of_reach }
  first = car.riders.find_where(rider => stands_at(rider, spot)) else fail :nobody_there

  floor = floor_of(car.length)
  direction = sideways(aim) else inward(spot.side)
  crowd = one_push(car.riders, floor, first, direction) else fail :jammed
  if sprung(crowd, floor) == car.riders { fail :springs_back }
  sprung(crowd, floor)
}

// The `width` cells of wall that start at the spot are all in the car, and all in one open door.
pub spec fn is_open(car: Car, spot: Spot, width: Int) -> Bool {
  row = wall_row(spot.side)
  last = spot.column + width - 1
  0 <= spot.column
    and last < car.length
    and any door in car.open_doors { door.has_cell(spot.column, row) and door.has_cell(last, row) }
}

// The rider is on the cell of floor that's just inside the spot.
pub spec fn stands_at(rider: Rider, spot: Spot) -> Bool {
  rider.place.has_cell(spot.column, if spot.side is :top { 0 } else { car_depth - 1 })
}

// Pushes the rider at `first` by one cell. It's none if the chain can't yield.
pub spec fn one_push(riders: [Rider], floor: Rect, first: Int, direction: Direction) -> [Rider]? {
  push = Push { riders, floor, first: try riders.get(first), direction }
  if is_allowed(push) { crowd_after(push) } else { none }
}

pub spec fn inward(side: Side) -> Direction {
  if side is :top { :down } else { :up }
}

pub spec fn sideways(aim: Aim) -> Direction? {
  match aim {
    :left => :left
    :right => :right
    :straight => none
  }
}
