// How a push travels through a crowd.
//
// A rider who is pushed slides one cell if everyone they lean on can yield, and passes the push on
// to them. A rider who can't slide yields by squeezing, if their coat has any give left, and the
// push ends there.
//
// Each recursion here goes along a chain, to a rider whose back is further ahead or further behind.
// It has to end, since every back is within `max_edge` of 0.
import ./grid { Direction, Rect, max_edge }
import ./rider { Rider, are_apart, has_stated_size, is_legal }

// A push of one cell on `first`, who is one of `riders`.
pub data Push { riders: [Rider], floor: Rect, first: Rider, direction: Direction }

// Returns where everyone stands after the push, or none if the chain can't yield.
pub fn Push.outcome(self) -> List<Rider>? {
  claim (result is not none) == is_allowed(self)
  claim if result is some(after) { after == crowd_after(self) }
  claim if result is some(after) {
    after.size == @riders.size
      and every i in 0..after.size { is_outcome(self, @riders[i], after[i]) }
  }

  // Nobody is pushed onto someone else, or crushed.
  claim if result is some(after) and are_apart(@riders) { are_apart(after) }
  claim if result is some(after) and every rider in @riders { has_stated_size(rider) } {
    every rider in after { has_stated_size(rider) }
  }

  // Someone with free floor ahead moves alone.
  claim if has_clear_step(self) {
    result is some(after) and every i, rider in @riders {
      if rider == @first { gives_way(rider, after[i], @direction, 1) } else { after[i] == rider }
    }
  }

  prove every rider in @riders {
    if leans_on_nobody(self) { is_in_chain(self, rider) == (rider == @first) }
  } by {
    stops_at_gap(self, rider)
  }

  if not @can_slide(@first) and not @first.has_give(@direction) { return none }

  // Most pushes touch nobody else, and a search for a tip makes a great many.
  is_alone = not @riders.any(ahead => @first.place.leans_on(ahead.place, @direction))
  @riders.map(rider => if is_alone and rider != @first { rider } else { @moved(rider) })
}

fn Push.moved(self, rider: Rider) -> Rider {
  if not @reaches(rider) { return rider }
  place = if @can_slide(rider) {
    rider.place.slid(@direction)
  } else {
    rider.place.squeezed(@direction)
  }

  Rider { ..rider, place }
}

fn Push.can_slide(self, rider: Rider) -> Bool {
  decreases max_edge - rider.place.back(@direction)
  claim result == slides(self, rider)

  if rider.place.front(@direction) >= @floor.front(@direction) { return false }
  for ahead in @riders {
    if rider.place.leans_on(ahead.place, @direction) {
      if not ahead.has_give(@direction) and not @can_slide(ahead) { return false }
    }
  }

  true
}

fn Push.reaches(self, rider: Rider) -> Bool {
  decreases max_edge + rider.place.back(@direction)
  claim result == is_in_chain(self, rider)

  if rider == @first { return true }
  if rider.place.back(@direction) < @first.place.front(@direction) { return false }
  for behind in @riders {
    if behind.place.leans_on(rider.place, @direction) {
      if @reaches(behind) and @can_slide(behind) { return true }
    }
  }

  false
}

pub spec fn is_allowed(push: Push) -> Bool {
  slides(push, push.first) or push.first.has_give(push.direction)
}

spec fn slides(push: Push, rider: Rider) -> Bool {
  decreases max_edge - rider.place.back(push.direction)

  rider.place.front(push.direction) < push.floor.front(push.direction)
    and every ahead in push.riders {
      if rider.place.leans_on(ahead.place, push.direction) {
        ahead.has_give(push.direction) or slides(push, ahead)
      }
    }
}

spec fn has_clear_step(push: Push) -> Bool {
  push.first.place.front(push.direction) < push.floor.front(push.direction)
    and leans_on_nobody(push)
}

spec fn leans_on_nobody(push: Push) -> Bool {
  every ahead in push.riders { not push.first.place.leans_on(ahead.place, push.direction) }
}

spec fn is_in_chain(push: Push, rider: Rider) -> Bool {
  decreases max_edge + rider.place.back(push.direction)

  // A push only travels forward.
  claim if result and rider != push.first {
    rider.place.back(push.direction) >= push.first.place.front(push.direction)
  }

  rider == push.first or any behind in push.riders {
    behind.place.leans_on(rider.place, push.direction)
      and is_in_chain(push, behind)
      and slides(push, behind)
  }
}

// Where an allowed push leaves everyone, so that a claim can follow one push with another.
pub spec fn crowd_after(push: Push) -> [Rider] {
  push.riders.map(rider => rider_after(push, rider))
}

spec fn rider_after(push: Push, rider: Rider) -> Rider {
  if not is_in_chain(push, rider) { return rider }
  if slides(push, rider) {
    return Rider { ..rider, place: rider.place.slid(push.direction) }
  }

  if not rider.has_give(push.direction) { return rider }
  Rider { ..rider, place: rider.place.squeezed(push.direction) }
}

// Everyone in the chain gives up one cell, and nobody else is disturbed.
spec fn is_outcome(push: Push, before: Rider, after: Rider) -> Bool {
  if not is_in_chain(push, before) { return after == before }
  gives_way(before, after, push.direction, if slides(push, before) { 1 } else { 0 })
}

// The rider's back moves one cell in that direction, and their front moves `gain` cells.
spec fn gives_way(before: Rider, after: Rider, direction: Direction, gain: Int) -> Bool {
  after.passenger == before.passenger
    and after.place.back(direction) == before.place.back(direction) + 1
    and after.place.front(direction) == before.place.front(direction) + gain
    and if direction.is_lengthwise() {
      after.place.top == before.place.top and after.place.bottom == before.place.bottom
    } else {
      after.place.left == before.place.left and after.place.right == before.place.right
    }
}

// Any crowd in which each rider has stayed, squeezed or slid, whatever the rule above says, and
// nobody is crushed, trodden on or pushed into a wall. A newcomer may still be partly outside.
pub spec fn is_possible(push: Push, after: [Rider]) -> Bool {
  after.size == push.riders.size
    and are_apart(after)
    and every rider in after {
      has_stated_size(rider)
        and rider.place.front(push.direction) <= push.floor.front(push.direction)
    }
    and every i in 0..after.size {
      after[i] == push.riders[i]
        or gives_way(push.riders[i], after[i], push.direction, 0)
        or gives_way(push.riders[i], after[i], push.direction, 1)
    }
}

// The player is never refused a push that the crowd had some way to take.
pub proof fn refused_only_if_impossible(push: Push, after: [Rider], first: Size) {
  require is_possible(push, after) and first < after.size
  require push.first == push.riders[first] and after[first] != push.first
  claim is_allowed(push)

  slides_if_possible(push, after, first)
}

proof fn slides_if_possible(push: Push, after: [Rider], index: Size) {
  require is_possible(push, after) and index < after.size
  decreases max_edge - push.riders[index].place.back(push.direction)
  claim if gives_way(push.riders[index], after[index], push.direction, 1) {
    slides(push, push.riders[index])
  }

  if gives_way(push.riders[index], after[index], push.direction, 1) {
    prove every i in 0..after.size {
      if push.riders[index].place.leans_on(push.riders[i].place, push.direction) {
        push.riders[i].has_give(push.direction) or slides(push, push.riders[i])
      }
    } by {
      if push.riders[index].place.leans_on(push.riders[i].place, push.direction) {
        slides_if_possible(push, after, i)
      }
    }
  }
}

// A push on someone who leans on nobody reaches nobody else.
proof fn stops_at_gap(push: Push, rider: Rider) {
  require leans_on_nobody(push) and push.riders.has(rider)
  decreases max_edge + rider.place.back(push.direction)
  claim is_in_chain(push, rider) == (rider == push.first)

  prove every behind in push.riders {
    if behind.place.leans_on(rider.place, push.direction) { not is_in_chain(push, behind) }
  } by {
    stops_at_gap(push, behind)
  }
}
