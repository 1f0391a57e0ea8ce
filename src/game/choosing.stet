// Choosing who boards next, and where.
part of game

pub fn Game.chosen(self) -> Passenger? { @trip.waiting[try @choice] }

// How many columns of the doorway the next push takes.
pub fn Game.reach(self) -> Size {
  if @chosen() is some(passenger) { passenger.kind.width } else { 1 }
}

// Ignores an index that's past the end of the queue.
pub fn Game.choose(edit self, choice: Size?) {
  if choice is some(who) and who >= @trip.waiting.size { return }
  if choice != @choice { @tip = none }
  @choice = choice
  @outcome = :nothing

  // The attendant stays as near as they can to where they were.
  here = @spot
  nearest = @trip.car.spots(@reach())
    .min_by(spot => { ((spot.column - here.column).abs(), spot.side != here.side) })

  @move_to(nearest else panic("every station opens a door"))
}

fn Game.move_to(edit self, spot: Spot) {
  if spot != @spot { @tip = none }
  @spot = spot
}

// Chooses that rider, or else the last in the queue, or empty hands if nobody is waiting.
fn Game.choose_near(edit self, who: Size) {
  @choose(if @trip.waiting.is_empty() { none } else { min(who, @trip.waiting.size - 1) })
}

// Keeps the choice after an undo or a jump. Empty hands were a choice only if someone was waiting.
fn Game.choose_again(edit self, was_anyone_waiting: Bool) {
  if @choice is none and was_anyone_waiting { @choose(none) } else { @choose_near(@choice else 0) }
}

// Chooses the rider and the spot that the step needs.
fn Game.choose_for(edit self, step: Step) {
  require @tip is none
  claim is_chosen(step, @trip, @choice, @spot) and identical(@adviser, old @adviser)

  match step {
    :board(passenger, spot, _) => (@choice, @spot) = (@trip.waiting.find(passenger), spot)
    :nudge(spot, _) => (@choice, @spot) = (none, spot)
    :close_doors => {}
  }
}

// Whether the attendant has the rider and the spot that the step needs.
spec fn is_chosen(step: Step, trip: Trip, choice: Size?, spot: Spot) -> Bool {
  match step {
    :board(passenger, at, _) => choice == trip.waiting.find(passenger) and spot == at
    :nudge(at, _) => choice is none and spot == at
    :close_doors => true
  }
}

// Goes around the queue, with empty hands before the first in it.
pub fn Game.cycle_choice(edit self, step: Int) {
  number = if @choice is some(who) { who + 1 } else { 0 }
  next = (number + step).floor_mod(@trip.waiting.size + 1)
  @choose(if next == 0 { none } else { next - 1 })
}

// Goes around the open doorways.
pub fn Game.cycle_spot(edit self, step: Int) {
  spots = @trip.car.spots(@reach())
  here = spots.find(@spot) else panic("the attendant is always at a doorway")
  @move_to(spots[(here + step).floor_mod(spots.size)])
  @outcome = :nothing
}
