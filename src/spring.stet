// Squeezed coats spring back into free floor. They never push anyone to make room.
import ./grid { Direction, Rect }
import ./rider { Rider, is_legal }

// If two coats want the same cell, the one who boarded first gets it.
pub fn spring_back(riders: [Rider], floor: Rect) -> List<Rider> {
  proved require is_legal(riders, floor)
  claim is_legal(result, floor) and is_settled(result, floor)
  claim has_only_grown(riders, result)
  claim result == sprung(riders, floor)
  claim if is_settled(riders, floor) { result == riders }

  var crowd = copy riders
  while find_room(crowd, floor) is some((index, direction)) {
    decreases crowd.sum(rider => squeeze_of(rider))
    invariant is_legal(crowd, floor) and has_only_grown(riders, crowd)
    invariant sprung(crowd, floor) == sprung(riders, floor)

    crowd[index].place = crowd[index].place.stretched(direction)
  }

  crowd
}

fn find_room(riders: [Rider], floor: Rect) -> (Size, Direction)? {
  claim if result is none {
    is_settled(riders, floor) and next_coat(riders, floor) is none
  }

  claim if result is some((index, direction)) {
    next_coat(riders, floor) == index and next_way(riders[index], riders, floor) == direction
  }

  for index, rider in riders {
    if Direction.all.first_where(way => has_room(rider, way, riders, floor)) is some(direction) {
      return (index, direction)
    }
  }

  none
}

fn has_room(rider: Rider, direction: Direction, riders: [Rider], floor: Rect) -> Bool {
  rider.is_squeezed(direction)
    and rider.place.front(direction) < floor.front(direction)
    and not riders.any(other => rider.place.leans_on(other.place, direction))
}

// The crowd once its coats have grown, a step at a time, until none can.
pub spec fn sprung(riders: [Rider], floor: Rect) -> [Rider] {
  decreases riders.sum(rider => squeeze_of(rider))

  index = next_coat(riders, floor) else return riders
  coat = riders[index]
  direction = next_way(coat, riders, floor) else return riders
  sprung(
    riders.with_item_at(index, Rider { ..coat, place: coat.place.stretched(direction) }),
    floor,
  )
}

// Riders are listed in the order that they boarded.
spec fn next_coat(riders: [Rider], floor: Rect) -> Int? {
  riders.find_where(rider => next_way(rider, riders, floor) is not none)
}

spec fn next_way(rider: Rider, riders: [Rider], floor: Rect) -> Direction? {
  if can_grow(rider, :left, riders, floor) { return :left }
  if can_grow(rider, :right, riders, floor) { return :right }
  if can_grow(rider, :up, riders, floor) { return :up }
  if can_grow(rider, :down, riders, floor) { return :down }
  none
}

spec fn can_grow(rider: Rider, direction: Direction, riders: [Rider], floor: Rect) -> Bool {
  rider.is_squeezed(direction)
    and rider.place.front(direction) < floor.front(direction)
    and every other in riders { not rider.place.leans_on(other.place, direction) }
}

// How many steps the rider is from full size.
spec fn squeeze_of(rider: Rider) -> Int {
  kind = rider.passenger.kind
  max(kind.width - rider.place.width(), 0) + max(kind.depth - rider.place.depth(), 0)
}

// Anyone who is below full size has a wall or a neighbor on both sides, in the way they're
// squeezed.
pub spec fn is_settled(riders: [Rider], floor: Rect) -> Bool {
  every rider in riders {
    every direction: Direction {
      not rider.is_squeezed(direction)
        or rider.place.front(direction) >= floor.front(direction)
        or any other in riders { rider.place.leans_on(other.place, direction) }
    }
  }
}

pub spec fn has_only_grown(before: [Rider], after: [Rider]) -> Bool {
  after.size == before.size and every i in 0..before.size {
    after[i].passenger == before[i].passenger and after[i].place.contains(before[i].place)
  }
}
