// Squeezed coats spring back into free floor. They never push anyone to make room.
import ./grid { Direction, Rect }
import ./rider { Rider, is_legal }

// If two coats want the same cell, the one who boarded first gets it.
pub fn spring_back(riders: [Rider], floor: Rect) -> List<Rider> {
  proved require is_legal(riders, floor)
  claim is_legal(result, floor) and is_settled(result, floor)
  claim has_only_grown(riders, result)

  var crowd = copy riders
  while find_room(crowd, floor) is some((index, direction)) {
    crowd[index].place = crowd[index].place.stretched(direction)
  }

  crowd
}

fn find_room(riders: [Rider], floor: Rect) -> (Size, Direction)? {
  claim if result is none { is_settled(riders, floor) }

  for index, rider in riders {
    if Direction.all.first_where(way => has_room(rider, way, riders, floor)) is some(direction) {
      return (index, direction)
    }
  }

  none
}

fn has_room(rider: Rider, direction: Direction, riders: [Rider], floor: Rect) -> Bool {
  rider.is_squeezed(direction)
    and rider.place.front(direction) < floor.front(direction)
    and not riders.any(other => rider.place.leans_on(other.place, direction))
}

// Anyone who is below full size has a wall or a neighbor on both sides, in the way they're
// squeezed.
pub spec fn is_settled(riders: [Rider], floor: Rect) -> Bool {
  every rider in riders {
    every direction: Direction {
      not rider.is_squeezed(direction)
        or rider.place.front(direction) >= floor.front(direction)
        or any other in riders { rider.place.leans_on(other.place, direction) }
    }
  }
}

pub spec fn has_only_grown(before: [Rider], after: [Rider]) -> Bool {
  after.size == before.size and every i in 0..before.size {
    after[i].passenger == before[i].passenger and after[i].place.contains(before[i].place)
  }
}
