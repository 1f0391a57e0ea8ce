// A trip as the player works it: who is chosen, where the attendant stands, and what can be undone.
import ./adviser { Adviser, keeps_plans }
import ./car { Aim, Refusal, Spot }
import ./line { Line }
import ./moves { boarded, nudged }
import ./plan { Step }
import ./position
import ./rider { Passenger, Rider }
import ./trip { OutOfPushes, Trip }
import ./walk_off { Scene }

part game/lemmas

// The way back is searched for this many undos, each of which can take as long as a tip.
const searched_undos = 2

// What came of the last command.
pub type Outcome =
  | nothing
  | pushed(jostled: List<Rider>)
  | refused(Refusal)
  | out_of_pushes
  | arrived(got_off: Size, missed: Size)

// If the promise is short of the full score, `way_back` undos lead to a tip that promises it all.
pub data Tip { step: Step, promise: Int, way_back: Size? }

// Whether a run is marked "with tips", and why. A tip of its own outranks a jump to a marked
// bookmark, since only the jump can be undone.
type Mark = unmarked | from_bookmark | from_tip

// A move is a push or a departure. A mark belongs to a whole run, so no move changes it.
type Change = move(Step) | jump(brought_mark: Bool) | restart(earlier_mark: Mark)

// What one undo goes back to, and what it takes back.
data Snapshot { trip: Trip, change: Change }

// A position that was reached with tips keeps its mark, so that it can't lead to stars.
pub data Bookmark { trip: Trip, is_marked: Bool }

pub type Game {
  pub readonly trip: Trip,
  // An index into the queue, or none to nudge with empty hands.
  pub readonly choice: Size? = none,
  pub readonly spot: Spot = Spot { side: :bottom, column: 0 },
  pub readonly outcome: Outcome = :nothing,
  // What's still to be shown of the last arrival. The trip itself is already past it.
  pub readonly replay: List<Scene> = [],
  // The tip that's showing.
  pub readonly tip: Tip? = none,
  mark: Mark = :unmarked,
  pub readonly bookmark: Bookmark? = none,
  past: List<Snapshot> = [],
  adviser: Adviser,
}
  // Whatever changes the trip leaves one more step to undo, and no step is ever dropped.
  claim every method except [undo, restart, jump] {
    if @trip == old @trip {
      @past == old @past
    } else {
      @past.last() is some(last)
        and @past == old @past + [last]
        and last.trip == old @trip
        and last.change is :move(_)
    }
  }
  // Each move's step leads to the trip that came after it.
  claim every i, snapshot in @past {
    if snapshot.change is :move(step) {
      plan.leads_to(snapshot.trip, step, if i + 1 < @past.size { @past[i + 1].trip } else { @trip })
    }
  }
  // Choosing, asking for a tip, bookmarking and watching riders walk off move nobody, and are free.
  claim every method except [push, close_doors, take_step, undo, restart, jump] {
    @trip == old @trip
  }
  // A tip shows only in a marked run, while its step is chosen and leads on to its promise.
  claim if @tip is some(tip) {
    @mark is :from_tip
      and is_chosen(tip.step, @trip, @choice, @spot)
      and plan.after(@trip, tip.step) is some(next)
      and @adviser.can_reach(next, tip.promise)
      and @adviser.can_reach(@trip, tip.promise)
  }
  // Its way back leads to a position where there's a tip to be had, for the full score.
  claim if @tip?.way_back is some(undos) {
    1 <= undos <= @past.size
      and not @past[@past.size - undos].trip.is_over()
      and @adviser.knows_perfect_run(@past[@past.size - undos].trip)
  }
  claim every method { keeps_plans(old @adviser, @adviser) }
  claim every method except [ask_for_tip, undo, restart, jump] { @mark == old @mark }
  // A bookmark lasts until the next one, and is never at the end of the line.
  claim every method except [set_bookmark] { @bookmark == old @bookmark }
  claim if @bookmark is some(saved) { not saved.trip.is_over() }

// Whether the attendant has the rider and the spot that the step needs.
spec fn is_chosen(step: Step, trip: Trip, choice: Size?, spot: Spot) -> Bool {
  match step {
    :board(passenger, at, _) => choice == trip.waiting.find(passenger) and spot == at
    :nudge(at, _) => choice is none and spot == at
    :close_doors => true
  }
}

pub fn Game.new(line: Line) -> Game {
  claim result.trip == Trip.new(line) and result.past.is_empty() and not result.is_marked()
  claim result.bookmark is none

  var game = Game { trip: Trip.new(line), adviser: Adviser.new(line) }
  game.choose_near(0)
  game
}

pub fn Game.is_marked(self) -> Bool { @mark is not :unmarked }

pub fn Game.chosen(self) -> Passenger? { @trip.waiting[try @choice] }

// How many columns of the doorway the next push takes.
pub fn Game.reach(self) -> Size {
  if @chosen() is some(passenger) { passenger.kind.width } else { 1 }
}

// Ignores an index that's past the end of the queue.
pub fn Game.choose(edit self, choice: Size?) {
  if choice is some(who) and who >= @trip.waiting.size { return }
  if choice != @choice { @tip = none }
  @choice = choice
  @outcome = :nothing

  // The attendant stays as near as they can to where they were.
  here = @spot
  nearest = @trip.car.spots(@reach())
    .min_by(spot => { ((spot.column - here.column).abs(), spot.side != here.side) })

  @move_to(nearest else panic("every station opens a door"))
}

fn Game.move_to(edit self, spot: Spot) {
  if spot != @spot { @tip = none }
  @spot = spot
}

// Chooses that rider, or else the last in the queue, or empty hands if nobody is waiting.
fn Game.choose_near(edit self, who: Size) {
  @choose(if @trip.waiting.is_empty() { none } else { min(who, @trip.waiting.size - 1) })
}

// Keeps the choice after an undo or a jump. Empty hands were a choice only if someone was waiting.
fn Game.choose_again(edit self, was_anyone_waiting: Bool) {
  if @choice is none and was_anyone_waiting { @choose(none) } else { @choose_near(@choice else 0) }
}

// Chooses the rider and the spot that the step needs.
fn Game.choose_for(edit self, step: Step) {
  require @tip is none
  claim is_chosen(step, @trip, @choice, @spot) and identical(@adviser, old @adviser)

  match step {
    :board(passenger, spot, _) => (@choice, @spot) = (@trip.waiting.find(passenger), spot)
    :nudge(spot, _) => (@choice, @spot) = (none, spot)
    :close_doors => {}
  }
}

// Goes around the queue, with empty hands before the first in it.
pub fn Game.cycle_choice(edit self, step: Int) {
  number = if @choice is some(who) { who + 1 } else { 0 }
  next = (number + step).floor_mod(@trip.waiting.size + 1)
  @choose(if next == 0 { none } else { next - 1 })
}

// Goes around the open doorways.
pub fn Game.cycle_spot(edit self, step: Int) {
  spots = @trip.car.spots(@reach())
  here = spots.find(@spot) else panic("the attendant is always at a doorway")
  @move_to(spots[(here + step).floor_mod(spots.size)])
  @outcome = :nothing
}

// Shows a tip, and chooses its rider and its spot.
pub fn Game.ask_for_tip(edit self) {
  claim if @trip.is_over() { self == old self } else { @tip is not none }

  // A new tip promises no less than any earlier tip did of this position.
  claim if old @tip is none and @tip is some(tip) {
    every score: Int {
      if (old @adviser).can_reach(@trip, score) { tip.promise >= score }
    }
  }

  if @trip.is_over() { return }
  @outcome = :nothing
  if @tip is not none { return }  // Holding the key down shouldn't queue up searches.

  advice = @adviser.advise(@trip)
  falls_short = advice.promise < @trip.line.full_score()
  if falls_short {
    @search_back()
    @carry_plans_back()
  }

  @choose_for(advice.step)

  way_back = if falls_short { @way_back() } else { none }
  @mark = :from_tip
  @tip = Tip { step: advice.step, promise: advice.promise, way_back }
}

// Learns what a tip would promise after each of the first undos in this run, until one is perfect.
fn Game.search_back(edit self) {
  require @tip is none

  for snapshot in reverse @past.last_items(searched_undos) {
    if snapshot.change is :restart(_) { break }
    if not snapshot.trip.is_over() { @adviser.search_from(snapshot.trip) }
    if @adviser.has_perfect_tip(snapshot.trip) { break }
  }
}

// Carries plans back over those undos now, as the undos themselves will when they're made.
//
// Without this, the way back could be far too long. A jump can lead to the same situation with a
// lower score. A plan that's carried back to there falls short, but it may be perfect from before
// the jump, where the search found nothing as good.
fn Game.carry_plans_back(edit self) {
  require @tip is none

  var later = @trip
  for snapshot in reverse @past.last_items(searched_undos) {
    if snapshot.change is :move(step) { @adviser.retrace(snapshot.trip, step, later) }
    later = snapshot.trip
  }
}

// How many undos lead to the latest position in this run that is known to have a perfect tip.
fn Game.way_back(self) -> Size? {
  claim if result is some(undos) {
    1 <= undos <= @past.size
      and @adviser.has_perfect_tip(@past[@past.size - undos].trip)
      and every i in @past.size - undos..@past.size { @past[i].change is not :restart(_) }
  }

  var tried = Set<Trip>()  // Jumps can lead through the same few positions any number of times.
  for index, snapshot in reverse @past {
    if snapshot.change is :restart(_) { break }  // That was an earlier run.
    if not tried.add(snapshot.trip) { continue }
    if @adviser.has_perfect_tip(snapshot.trip) { return @past.size - index }
  }

  none
}

pub fn Game.push(edit self, aim: Aim) {
  spec has_time = not (old @trip).is_over() and old @trip.pushes_left > 0
  claim if not has_time { @trip == old @trip }
  claim if has_time and chosen_move(old self, aim) returns after {
    @trip.car.riders == after
      and @trip.station == old @trip.station
      and @trip.pushes_left == old @trip.pushes_left - 1
      and @trip.score() == (old @trip).score() + ((old self).chosen()?.kind.fare else 0)
  }

  claim if has_time and chosen_move(old self, aim) fails refusal {
    @trip == old @trip and @outcome == :refused(refusal)
  }

  // With a tip's aim, it takes that tip's step.
  claim if old @tip is some(tip)
      and tip.step is :board(_, _, tipped) | :nudge(_, tipped)
      and aim == tipped {
    plan.after(old @trip, tip.step) == @trip
  }

  if @trip.is_over() { return }
  before = @trip
  step: Step = if @chosen() is some(passenger) {
    :board(passenger, @spot, aim)
  } else {
    :nudge(@spot, aim)
  }

  {
    if @choice is some(who) { @trip.board(who, @spot, aim) } else { @trip.nudge(@spot, aim) }
  } catch e {
    @outcome = match e {
      Refusal(reason) => :refused(reason)
      OutOfPushes(_) => :out_of_pushes
    }

    return
  }

  prove plan.leads_to(before, step, @trip)
  @tip = none
  @past.push(Snapshot { trip: before, change: :move(step) })
  if @choice is some(who) { @choose_near(who) }

  // Riders are matched by their order, since one may step into the place of another just like them.
  var jostled = List<Rider>()
  for index, rider in @trip.car.riders {
    if before.car.riders.get(index) != rider { jostled.push(rider) }
  }

  @outcome = :pushed(jostled)
}

// Where a push from the attendant's spot leaves everyone. With empty hands, it's a nudge.
spec fn chosen_move(game: Game, aim: Aim) -> [Rider] fails Refusal {
  if game.choice is some(who) and game.trip.waiting.get(who) is some(passenger) {
    boarded(game.trip.car, passenger, game.spot, aim)
  } else {
    nudged(game.trip.car, game.spot, aim)
  }
}

pub fn Game.close_doors(edit self) {
  claim @trip == if (old @trip).is_over() { old @trip } else { departed(old @trip) }
  claim if not (old @trip).is_over() { plan.after(old @trip, :close_doors) == @trip }

  if @trip.is_over() { return }
  missed_before = @trip.missed.size
  @tip = none
  @past.push(Snapshot { trip: @trip, change: :move(:close_doors) })
  exits = @trip.depart().exits
  @choose_near(0)
  @outcome = :arrived(exits.size, @trip.missed.size - missed_before)
  @replay = walk_off.scenes(exits, @trip.car.open_doors)
}

spec fn departed(trip: Trip) -> Trip {
  var next = trip
  _ = next.depart()
  next
}

// Does what the step's key does. Its rider and its spot have to be chosen already.
pub fn Game.take_step(edit self, step: Step) {
  claim if (old @tip)?.step == step { plan.after(old @trip, step) == @trip }

  match step {
    :board(_, _, aim) | :nudge(_, aim) => @push(aim)
    :close_doors => @close_doors()
  }
}

pub fn Game.advance_replay(edit self) {
  if not @replay.is_empty() { _ = @replay.remove(0) }
}

pub fn Game.skip_replay(edit self) { @replay.clear() }

pub fn Game.undo(edit self) {
  claim if (old @past).last() is some(last) {
    @past + [last] == old @past and @trip == last.trip
  } else {
    self == old self
  }

  // A jump's mark goes with it, unless this run has had a tip. An earlier run gets its own back.
  claim @mark == match (old @past).last()?.change {
    some(:jump(brought_mark)) if brought_mark and old @mark is not :from_tip => :unmarked
    some(:restart(earlier_mark)) => earlier_mark
    else => old @mark
  }

  // What could be promised after a move can be promised before it.
  claim if (old @past).last() is some(last) and last.change is :move(_) {
    every score: Int {
      if (old @adviser).can_reach(old @trip, score) { @adviser.can_reach(@trip, score) }
    }
  }

  snapshot = @past.pop() else return
  was_anyone_waiting = not @trip.waiting.is_empty()
  @tip = none
  undone = replace(edit @trip, snapshot.trip)
  match snapshot.change {
    :move(step) => @adviser.retrace(@trip, step, undone)
    :jump(brought_mark) => if brought_mark and @mark is :from_bookmark { @mark = :unmarked }
    :restart(earlier_mark) => @mark = earlier_mark
  }

  @choose_again(was_anyone_waiting)
}

// Begins an unmarked run. That can be undone too.
pub fn Game.restart(edit self) {
  claim @trip == Trip.new(old @trip.line) and not @is_marked()
  claim @past
    == if @trip == old @trip and not (old self).is_marked() {
      old @past
    } else {
      old @past + [Snapshot { trip: old @trip, change: :restart(old @mark) }]
    }

  fresh = Trip.new(@trip.line)
  if @trip != fresh or @is_marked() {
    @past.push(Snapshot { trip: replace(edit @trip, fresh), change: :restart(@mark) })
  }

  @tip = none
  @mark = :unmarked
  @choose_near(0)
}

pub fn Game.set_bookmark(edit self) {
  claim self == Game { ..old self, bookmark: @bookmark }
  claim @bookmark
    == if @trip.is_over() {
      old @bookmark
    } else {
      Bookmark { trip: @trip, is_marked: @is_marked() }
    }

  if not @trip.is_over() {
    @bookmark = Bookmark { trip: @trip, is_marked: @is_marked() }
  }
}

// Goes to the bookmark, as one step to undo.
pub fn Game.jump(edit self) {
  claim @trip
    == if @bookmark is some(saved) and not position.is_same(saved.trip, old @trip) {
      saved.trip
    } else {
      old @trip
    }

  claim if @trip == old @trip {
    self == old self
  } else {
    @is_marked() == ((old self).is_marked() or @bookmark?.is_marked == true)
      and @past
        == old @past
          + [Snapshot { trip: old @trip, change: :jump(@is_marked() != (old self).is_marked()) }]
  }

  // A jump neither counts as a tip nor hides one.
  claim (@mark is :from_tip) == (old @mark is :from_tip)

  saved = @bookmark else return
  if position.is_same(saved.trip, @trip) { return }
  was_anyone_waiting = not @trip.waiting.is_empty()
  brought_mark = saved.is_marked and not @is_marked()
  @tip = none
  @past.push(Snapshot { trip: replace(edit @trip, saved.trip), change: :jump(brought_mark) })
  if brought_mark { @mark = :from_bookmark }
  @choose_again(was_anyone_waiting)
}
