// Finds a rider's way out of a car. They walk with their coat hugged in, and push nobody.
import ./grid { CarLength, Door, Rect, car_depth }
import ./rider { Rider }

// A rider who wants to leave. They're one of `crowd`, which is everyone in the car.
pub data Walker { rider: Rider, crowd: [Rider], length: CarLength, open_doors: [Door] }

// Returns each place on a shortest way to an open door, or none if there's no way.
pub fn Walker.way_out(self) -> List<Rect>? {
  claim if result is some(route) { is_way_out(self, route) }
  claim if result is none { is_shut_in(self) }

  places = @free_places()
  var routes: List<List<Rect>> =
    places.filter(place => @rider.place.contains(place)).map(start => [start])
  var unseen = places.filter(place => not @rider.place.contains(place))
  var next = 0
  proof counts_add_up(places, place => @rider.place.contains(place))
  while next < routes.size {
    decreases places.size - next
    invariant routes.size + unseen.size == places.size
    invariant 0 <= next <= routes.size and every route in routes { is_walk(self, route) }
    invariant every place in unseen { can_stand(self, place) }
    invariant is_explored(self, routes, next, unseen)

    route = routes[next]
    here = route[route.size - 1]
    if @open_doors.any(door => door.admits(here)) { return route }

    spec before = unseen
    routes.append(unseen.filter(place => place.is_one_step_from(here)).map(step => route + [step]))
    unseen.retain(place => not place.is_one_step_from(here))
    proof counts_add_up(before, place => place.is_one_step_from(here))
    prove unseen.size == before.count(place => not place.is_one_step_from(here))
    prove routes.size
      == places.size - before.size + before.count(place => place.is_one_step_from(here))
    next += 1
  }

  // Every walk ends at a place that the search has tried, and none of those is at a door.
  prove every route: List<Rect> { not is_way_out(self, route) } by {
    if is_walk(self, route) {
      stays_in_explored(self, routes, unseen, route, route.size - 1)
    }
  }

  none
}

fn Walker.free_places(self) -> List<Rect> {
  claim every place in result { can_stand(self, place) }
  claim every place: Rect {
    if can_stand(self, place) { result.has(place) }
  }

  kind = @rider.passenger.kind
  var places = List<Rect>()
  for top in 0..car_depth - kind.min_depth + 1 {
    for left in 0..@length - kind.min_width + 1 {
      invariant every place: Rect {
        if can_stand(self, place) and (place.top < top or place.top == top and place.left < left) {
          places.has(place)
        }
      }

      place = Rect { left, top, right: left + kind.min_width, bottom: top + kind.min_depth }
      if @crowd.all(other => other == @rider or not other.place.overlaps(place)) {
        places.push(place)
      }
    }
  }

  places
}

// The place is the rider's smallest size, in the car, and clear of everyone else.
spec fn can_stand(walker: Walker, place: Rect) -> Bool {
  kind = walker.rider.passenger.kind
  place.width() == kind.min_width
    and place.depth() == kind.min_depth
    and grid.floor_of(walker.length).contains(place)
    and every other in walker.crowd { other == walker.rider or not other.place.overlaps(place) }
}

// The route begins where the rider stands, and goes on a cell at a time.
spec fn is_walk(walker: Walker, route: [Rect]) -> Bool {
  route.size > 0
    and walker.rider.place.contains(route[0])
    and every place in route { can_stand(walker, place) }
    and every i in 1..route.size { route[i].is_one_step_from(route[i - 1]) }
}

pub spec fn is_way_out(walker: Walker, route: [Rect]) -> Bool {
  is_walk(walker, route) and any door in walker.open_doors { door.admits(route[route.size - 1]) }
}

pub spec fn is_shut_in(walker: Walker) -> Bool {
  every route: List<Rect> { not is_way_out(walker, route) }
}

// Every free place is unseen or ends one of the routes, and the first `done` routes lead neither
// to a door nor to an unseen place.
spec fn is_explored(walker: Walker, routes: [List<Rect>], done: Int, unseen: [Rect]) -> Bool {
  0 <= done <= routes.size
    and every route in routes { route.size > 0 }
    and every place in unseen { not walker.rider.place.contains(place) }
    and every place: Rect {
      not can_stand(walker, place)
        or unseen.has(place)
        or any route in routes { route[route.size - 1] == place }
    }
    and every i in 0..done {
      end = routes[i][routes[i].size - 1]
      every door in walker.open_doors { not door.admits(end) }
        and every place in unseen { not place.is_one_step_from(end) }
    }
}

// Once the search has run out of routes, no walk gets to a place that it didn't see.
proof fn stays_in_explored(
  walker: Walker,
  routes: [List<Rect>],
  unseen: [Rect],
  walk: [Rect],
  step: Int,
) {
  require is_explored(walker, routes, routes.size, unseen) and is_walk(walker, walk)
  require 0 <= step < walk.size
  claim any route in routes { route[route.size - 1] == walk[step] }

  if step > 0 { stays_in_explored(walker, routes, unseen, walk, step - 1) }
}

// Splitting the places loses none and repeats none, so the search has to run out of them.
proof fn counts_add_up(places: [Rect], is_picked: fn(Rect) -> Bool) {
  claim places.count(is_picked) + places.count(place => not is_picked(place)) == places.size
}
