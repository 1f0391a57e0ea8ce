// The steps to undo, undoing one, and restarting.
part of game

// A move is a push or a departure. A mark belongs to a whole run, so no move changes it.
type Change = move(Step) | jump(brought_mark: Bool) | restart(earlier_mark: Mark)

// What one undo goes back to, and what it takes back.
data Snapshot { trip: Trip, change: Change }

pub fn Game.undo(edit self) {
  claim if (old @past).last() is some(last) {
    @past + [last] == old @past and @trip == last.trip
  } else {
    self == old self
  }

  // A jump's mark goes with it, unless this run has had a tip. An earlier run gets its own back.
  claim @mark == match (old @past).last()?.change {
    some(:jump(brought_mark)) if brought_mark and old @mark is not :from_tip => :unmarked
    some(:restart(earlier_mark)) => earlier_mark
    else => old @mark
  }

  // What could be promised after a move can be promised before it.
  claim if (old @past).last() is some(last) and last.change is :move(_) {
    every score: Int {
      if (old @adviser).can_reach(old @trip, score) { @adviser.can_reach(@trip, score) }
    }
  }

  snapshot = @past.pop() else return
  was_anyone_waiting = not @trip.waiting.is_empty()
  @tip = none
  undone = replace(edit @trip, snapshot.trip)
  match snapshot.change {
    :move(step) => @adviser.retrace(@trip, step, undone)
    :jump(brought_mark) => if brought_mark and @mark is :from_bookmark { @mark = :unmarked }
    :restart(earlier_mark) => @mark = earlier_mark
  }

  @choose_again(was_anyone_waiting)
}

// Begins an unmarked run. That can be undone too.
pub fn Game.restart(edit self) {
  claim @trip == Trip.new(old @trip.line) and not @is_marked()
  claim @past
    == if @trip == old @trip and not (old self).is_marked() {
      old @past
    } else {
      old @past + [Snapshot { trip: old @trip, change: :restart(old @mark) }]
    }

  fresh = Trip.new(@trip.line)
  if @trip != fresh or @is_marked() {
    @past.push(Snapshot { trip: replace(edit @trip, fresh), change: :restart(@mark) })
  }

  @tip = none
  @mark = :unmarked
  @choose_near(0)
}

// Each move's step leads to the trip that came after it.
spec fn steps_lead_on(past: [Snapshot], now: Trip) -> Bool {
  every i, snapshot in past {
    if snapshot.change is :move(step) {
      plan.leads_to(snapshot.trip, step, if i + 1 < past.size { past[i + 1].trip } else { now })
    }
  }
}
