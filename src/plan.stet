// A plan is a list of steps to the end of the line. What it's worth is found only by playing it.
import ./car { Aim, Spot }
import ./rider { Passenger }
import ./trip { Trip }

// A boarding takes the first such passenger in the queue.
pub type Step = board(Passenger, Spot, Aim) | nudge(Spot, Aim) | close_doors

// Returns the trip as that step leaves it, or none if the step is refused.
pub fn after(trip: Trip, step: Step) -> Trip? {
  if trip.is_over() { return none }
  var next = copy trip
  match step {
    :board(passenger, spot, aim) => {
      who = try trip.waiting.find(passenger)
      next.board(who, spot, aim) catch _ { return none }
    }
    :nudge(spot, aim) => next.nudge(spot, aim) catch _ { return none }
    :close_doors => _ = next.depart()
  }

  next
}

// Returns none if one of the steps is refused, or they stop short of the end of the line.
pub fn final_score(trip: Trip, steps: [Step]) -> Int? {
  claim result == played_out(trip, steps)

  var here = trip
  for done, step in steps {
    invariant played_out(here, steps[done..]) == played_out(trip, steps)

    here = try after(here, step)
  }

  if here.is_over() { here.score() } else { none }
}

pub spec fn played_out(trip: Trip, steps: [Step]) -> Int? {
  if steps.is_empty() {
    return if trip.is_over() { trip.score() } else { none }
  }

  played_out(try after(trip, steps[0]), steps[1..])
}

// The plan that just closes the doors at every station.
pub fn coasting(trip: Trip) -> List<Step> {
  List.filled(trip.line.stations.size - 1 - trip.station, Step.close_doors)
}

// The player may board any of several like passengers, so the queue's order can differ.
pub spec fn leads_to(trip: Trip, step: Step, next: Trip) -> Bool {
  after(trip, step) is some(stepped) and is_requeued(stepped, next)
}

// The trips differ at most in the order of the queue.
spec fn is_requeued(a: Trip, b: Trip) -> Bool {
  (a.line, a.station, a.car, a.pushes_left, a.carried, a.missed)
      == (b.line, b.station, b.car, b.pushes_left, b.carried, b.missed)
    and is_permutation(a.waiting, b.waiting)
}

// A plan scores the same after a step, whichever of those passengers it was.
pub proof fn plan_follows(trip: Trip, step: Step, next: Trip, steps: [Step]) {
  claim if leads_to(trip, step, next) {
    played_out(trip, [step] + steps) == played_out(next, steps)
  }

  if after(trip, step) is some(stepped) { order_is_ignored(stepped, next, steps) }
}

proof fn order_is_ignored(a: Trip, b: Trip, steps: [Step]) {
  claim if is_requeued(a, b) { played_out(a, steps) == played_out(b, steps) }

  if steps.first() is some(step) and after(a, step) is some(x) and after(b, step) is some(y) {
    order_is_ignored(x, y, steps[1..])
  }
}
