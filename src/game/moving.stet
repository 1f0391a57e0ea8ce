// Pushing and closing the doors, and the walk off that follows.
part of game

pub fn Game.push(edit self, aim: Aim) {
  spec has_time = not (old @trip).is_over() and old @trip.pushes_left > 0
  claim if not has_time { @trip == old @trip }
  claim if has_time and chosen_move(old self, aim) returns after {
    @trip.car.riders == after
      and @trip.station == old @trip.station
      and @trip.pushes_left == old @trip.pushes_left - 1
      and @trip.score() == (old @trip).score() + ((old self).chosen()?.kind.fare else 0)
  }

  claim if has_time and chosen_move(old self, aim) fails refusal {
    @trip == old @trip and @outcome == :refused(refusal)
  }

  // With a tip's aim, it takes that tip's step.
  claim if old @tip is some(tip)
      and tip.step is :board(_, _, tipped) | :nudge(_, tipped)
      and aim == tipped {
    plan.after(old @trip, tip.step) == @trip
  }

  if @trip.is_over() { return }
  before = @trip
  step: Step = if @chosen() is some(passenger) {
    :board(passenger, @spot, aim)
  } else {
    :nudge(@spot, aim)
  }

  {
    if @choice is some(who) { @trip.board(who, @spot, aim) } else { @trip.nudge(@spot, aim) }
  } catch e {
    @outcome = match e {
      Refusal(reason) => :refused(reason)
      OutOfPushes(_) => :out_of_pushes
    }

    return
  }

  prove plan.leads_to(before, step, @trip)
  @tip = none
  @past.push(Snapshot { trip: before, change: :move(step) })
  if @choice is some(who) { @choose_near(who) }

  // Riders are matched by their order, since one may step into the place of another just like them.
  var jostled = List<Rider>()
  for index, rider in @trip.car.riders {
    if before.car.riders.get(index) != rider { jostled.push(rider) }
  }

  @outcome = :pushed(jostled)
}

// Where a push from the attendant's spot leaves everyone. With empty hands, it's a nudge.
spec fn chosen_move(game: Game, aim: Aim) -> [Rider] fails Refusal {
  if game.choice is some(who) and game.trip.waiting.get(who) is some(passenger) {
    boarded(game.trip.car, passenger, game.spot, aim)
  } else {
    nudged(game.trip.car, game.spot, aim)
  }
}

pub fn Game.close_doors(edit self) {
  claim @trip == if (old @trip).is_over() { old @trip } else { departed(old @trip) }
  claim if not (old @trip).is_over() { plan.after(old @trip, :close_doors) == @trip }

  if @trip.is_over() { return }
  missed_before = @trip.missed.size
  @tip = none
  @past.push(Snapshot { trip: @trip, change: :move(:close_doors) })
  exits = @trip.depart().exits
  @choose_near(0)
  @outcome = :arrived(exits.size, @trip.missed.size - missed_before)
  @replay = walk_off.scenes(exits, @trip.car.open_doors)
}

spec fn departed(trip: Trip) -> Trip {
  var next = trip
  _ = next.depart()
  next
}

// Does what the step's key does. Its rider and its spot have to be chosen already.
pub fn Game.take_step(edit self, step: Step) {
  claim if (old @tip)?.step == step { plan.after(old @trip, step) == @trip }

  match step {
    :board(_, _, aim) | :nudge(_, aim) => @push(aim)
    :close_doors => @close_doors()
  }
}

pub fn Game.advance_replay(edit self) {
  if not @replay.is_empty() { _ = @replay.remove(0) }
}

pub fn Game.skip_replay(edit self) { @replay.clear() }
