// Showing a tip, and finding the way back when it falls short.
part of game

// The way back is searched for this many undos, each of which can take as long as a tip.
const searched_undos = 2

// If the promise is short of the full score, `way_back` undos lead to a tip that promises it all.
pub data Tip { step: Step, promise: Int, way_back: Size? }

// Shows a tip, and chooses its rider and its spot.
pub fn Game.ask_for_tip(edit self) {
  claim if @trip.is_over() { self == old self } else { @tip is not none }

  // A new tip promises no less than any earlier tip did of this position.
  claim if old @tip is none and @tip is some(tip) {
    every score: Int {
      if (old @adviser).can_reach(@trip, score) { tip.promise >= score }
    }
  }

  if @trip.is_over() { return }
  @outcome = :nothing
  if @tip is not none { return }  // Holding the key down shouldn't queue up searches.

  advice = @adviser.advise(@trip)
  falls_short = advice.promise < @trip.line.full_score()
  if falls_short {
    @search_back()
    @carry_plans_back()
  }

  @choose_for(advice.step)

  way_back = if falls_short { @way_back() } else { none }
  @mark = :from_tip
  @tip = Tip { step: advice.step, promise: advice.promise, way_back }
}

// Learns what a tip would promise after each of the first undos in this run, until one is perfect.
fn Game.search_back(edit self) {
  require @tip is none

  for snapshot in reverse @past.last_items(searched_undos) {
    if snapshot.change is :restart(_) { break }
    if not snapshot.trip.is_over() { @adviser.search_from(snapshot.trip) }
    if @adviser.has_perfect_tip(snapshot.trip) { break }
  }
}

// Carries plans back over those undos now, as the undos themselves will when they're made.
//
// Without this, the way back could be far too long. A jump can lead to the same situation with a
// lower score. A plan that's carried back to there falls short, but it may be perfect from before
// the jump, where the search found nothing as good.
fn Game.carry_plans_back(edit self) {
  require @tip is none

  var later = @trip
  for snapshot in reverse @past.last_items(searched_undos) {
    if snapshot.change is :move(step) { @adviser.retrace(snapshot.trip, step, later) }
    later = snapshot.trip
  }
}

// How many undos lead to the latest position in this run that is known to have a perfect tip.
fn Game.way_back(self) -> Size? {
  claim if result is some(undos) {
    1 <= undos <= @past.size
      and @adviser.has_perfect_tip(@past[@past.size - undos].trip)
      and every i in @past.size - undos..@past.size { @past[i].change is not :restart(_) }
  }

  var tried = Set<Trip>()  // Jumps can lead through the same few positions any number of times.
  for index, snapshot in reverse @past {
    if snapshot.change is :restart(_) { break }  // That was an earlier run.
    if not tried.add(snapshot.trip) { continue }
    if @adviser.has_perfect_tip(snapshot.trip) { return @past.size - index }
  }

  none
}

// The tip's step isn't refused, and its promise stands both here and after that step.
spec fn can_keep_promise(tip: Tip, trip: Trip, adviser: Adviser) -> Bool {
  plan.after(trip, tip.step) is some(next)
    and adviser.can_reach(next, tip.promise)
    and adviser.can_reach(trip, tip.promise)
}

// That many undos lead to a position where there's a tip to be had, for the full score.
spec fn leads_to_perfect_tip(undos: Int, past: [Snapshot], adviser: Adviser) -> Bool {
  1 <= undos <= past.size
    and not past[past.size - undos].trip.is_over()
    and adviser.knows_perfect_run(past[past.size - undos].trip)
}
