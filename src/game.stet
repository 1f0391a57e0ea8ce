// A trip as the player works it: who is chosen, where the attendant stands, and what can be undone.
import ./adviser { Adviser, keeps_plans }
import ./car { Aim, Refusal, Spot }
import ./line { Line }
import ./moves { boarded, nudged }
import ./plan { Step }
import ./position
import ./rider { Passenger, Rider }
import ./trip { OutOfPushes, Trip }
import ./walk_off { Scene }

part game/choosing, game/moving, game/tips, game/undo, game/bookmarks, game/lemmas

// What came of the last command.
pub type Outcome =
  | nothing
  | pushed(jostled: List<Rider>)
  | refused(Refusal)
  | out_of_pushes
  | arrived(got_off: Size, missed: Size)

// Whether a run is marked "with tips", and why. A tip of its own outranks a jump to a marked
// bookmark, since only the jump can be undone.
type Mark = unmarked | from_bookmark | from_tip

pub type Game {
  pub readonly trip: Trip,
  // An index into the queue, or none to nudge with empty hands.
  pub readonly choice: Size? = none,
  pub readonly spot: Spot = Spot { side: :bottom, column: 0 },
  pub readonly outcome: Outcome = :nothing,
  // What's still to be shown of the last arrival. The trip itself is already past it.
  pub readonly replay: List<Scene> = [],
  // The tip that's showing.
  pub readonly tip: Tip? = none,
  mark: Mark = :unmarked,
  pub readonly bookmark: Bookmark? = none,
  past: List<Snapshot> = [],
  adviser: Adviser,
}
  // Whatever changes the trip leaves one more step to undo, and no step is ever dropped.
  claim every method except [undo, restart, jump] {
    if @trip == old @trip {
      @past == old @past
    } else {
      @past.last() is some(last)
        and @past == old @past + [last]
        and last.trip == old @trip
        and last.change is :move(_)
    }
  }
  // Each move's step leads to the trip that came after it.
  claim every i, snapshot in @past {
    if snapshot.change is :move(step) {
      plan.leads_to(snapshot.trip, step, if i + 1 < @past.size { @past[i + 1].trip } else { @trip })
    }
  }
  // Choosing, asking for a tip, bookmarking and watching riders walk off move nobody, and are free.
  claim every method except [push, close_doors, take_step, undo, restart, jump] {
    @trip == old @trip
  }
  // A tip shows only in a marked run, while its step is chosen and leads on to its promise.
  claim if @tip is some(tip) {
    @mark is :from_tip
      and is_chosen(tip.step, @trip, @choice, @spot)
      and plan.after(@trip, tip.step) is some(next)
      and @adviser.can_reach(next, tip.promise)
      and @adviser.can_reach(@trip, tip.promise)
  }
  // Its way back leads to a position where there's a tip to be had, for the full score.
  claim if @tip?.way_back is some(undos) {
    1 <= undos <= @past.size
      and not @past[@past.size - undos].trip.is_over()
      and @adviser.knows_perfect_run(@past[@past.size - undos].trip)
  }
  claim every method { keeps_plans(old @adviser, @adviser) }
  claim every method except [ask_for_tip, undo, restart, jump] { @mark == old @mark }
  // A bookmark lasts until the next one, and is never at the end of the line.
  claim every method except [set_bookmark] { @bookmark == old @bookmark }
  claim if @bookmark is some(saved) { not saved.trip.is_over() }

pub fn Game.new(line: Line) -> Game {
  claim result.trip == Trip.new(line) and result.past.is_empty() and not result.is_marked()
  claim result.bookmark is none

  var game = Game { trip: Trip.new(line), adviser: Adviser.new(line) }
  game.choose_near(0)
  game
}

pub fn Game.is_marked(self) -> Bool { @mark is not :unmarked }
