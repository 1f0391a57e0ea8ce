// A trip as the player works it: who is chosen, where the attendant stands, and what can be undone.
// This file has the state and what always holds of it. The commands are in its parts, in game/.
import ./adviser { Adviser, keeps_plans }
import ./car { Aim, Refusal, Spot }
import ./line { Line }
import ./moves { boarded, nudged }
import ./plan { Step }
import ./position
import ./rider { Passenger, Rider }
import ./trip { OutOfPushes, Trip }
import ./walk_off { Scene }

part game/choosing, game/moving, game/tips, game/undo, game/bookmarks, game/lemmas

// What came of the last command.
pub type Outcome =
  | nothing
  | pushed(jostled: List<Rider>)
  | refused(Refusal)
  | out_of_pushes
  | arrived(got_off: Size, missed: Size)

// Whether a run is marked "with tips", and why. A tip of its own outranks a jump to a marked
// bookmark, since only the jump can be undone.
type Mark = unmarked | from_bookmark | from_tip

pub type Game {
  pub readonly trip: Trip,
  // An index into the queue, or none to nudge with empty hands.
  pub readonly choice: Size? = none,
  pub readonly spot: Spot = Spot { side: :bottom, column: 0 },
  pub readonly outcome: Outcome = :nothing,
  // What's still to be shown of the last arrival. The trip itself is already past it.
  pub readonly replay: List<Scene> = [],
  // The tip that's showing.
  pub readonly tip: Tip? = none,
  mark: Mark = :unmarked,
  pub readonly bookmark: Bookmark? = none,
  past: List<Snapshot> = [],
  adviser: Adviser,
}
  // Moving: choosing, tips, bookmarking and watching riders walk off move nobody, and are free.
  claim every method except [push, close_doors, take_step, undo, restart, jump] {
    @trip == old @trip
  }

  // Undo: whatever changes the trip leaves one more step to undo, and no step is ever dropped.
  claim every method except [undo, restart, jump] {
    if @trip == old @trip {
      @past == old @past
    } else {
      @past.last() is some(last)
        and @past == old @past + [last]
        and last.trip == old @trip
        and last.change is :move(_)
    }
  }
  claim steps_lead_on(@past, @trip)

  // Tips: one shows only while its step is chosen and all that it says is true. No plan is lost.
  claim if @tip is some(tip) {
    is_chosen(tip.step, @trip, @choice, @spot) and can_keep_promise(tip, @trip, @adviser)
  }
  claim if @tip?.way_back is some(undos) { leads_to_perfect_tip(undos, @past, @adviser) }
  claim every method { keeps_plans(old @adviser, @adviser) }

  // The mark: a tip always sets it, and no move changes it.
  claim if @tip is not none { @mark is :from_tip }
  claim every method except [ask_for_tip, undo, restart, jump] { @mark == old @mark }

  // Bookmarks: one lasts until the next, and is never at the end of the line.
  claim every method except [set_bookmark] { @bookmark == old @bookmark }
  claim if @bookmark is some(saved) { not saved.trip.is_over() }

pub fn Game.new(line: Line) -> Game {
  claim result.trip == Trip.new(line) and result.past.is_empty() and not result.is_marked()
  claim result.bookmark is none

  var game = Game { trip: Trip.new(line), adviser: Adviser.new(line) }
  game.choose_near(0)
  game
}

pub fn Game.is_marked(self) -> Bool { @mark is not :unmarked }
