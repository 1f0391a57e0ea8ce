// The state of the interface: a game on each line, and which one is in view.
import ./game { Game }
import ./lines
import ./plan

pub type Screen = menu | game

// A page that covers the screen until the next key.
pub type Overlay = help | stations_ahead | quit_question

// `best` is the highest score of any unmarked run that has been finished since the program started,
// and `best_with_tips` is that of any marked one.
pub data Entry { game: Game, best: Int? = none, best_with_tips: Int? = none }

// The best score with tips is listed only if it's higher than the player's own, or they have none.
pub fn Entry.listed_with_tips(self) -> Int? {
  tipped = try @best_with_tips
  own = @best else return tipped
  if tipped > own { tipped } else { none }
}

pub data App {
  entries: List<Entry>,
  selected: Size = 0,
  screen: Screen = :menu,
  overlay: Overlay? = none,
}

pub fn App.new() -> App {
  App { entries: lines.all.map(line => Entry { game: Game.new(line) }) }
}

pub fn App.game(self) -> edit Game { @entries[@selected].game }

pub fn App.cycle_line(edit self, step: Int) {
  @selected = (@selected + step).floor_mod(@entries.size)
}

// Picks up where the player left that line, unless they had finished it.
pub fn App.play(edit self) {
  if @game().trip.is_over() { @game().restart() }
  @screen = :game
}

// Goes on to the next station, or from the last one back to the menu.
pub fn App.proceed(edit self) {
  claim keeps_records(old @entries, @entries)

  edit entry = @entries[@selected]
  if entry.game.trip.is_over() {
    @cycle_line(1)
    @screen = :menu
    return
  }

  entry.game.close_doors()
  entry.record_if_over()
}

// Does just what the keys for the tip's step would. The tip has already chosen its rider and spot.
pub fn App.follow_tip(edit self) {
  claim keeps_records(old @entries, @entries)
  claim every i, before in old @entries {
    if i == old @selected and before.game.tip is some(shown) {
      plan.after(before.game.trip, shown.step) == @entries[i].game.trip
        and @entries[i].best == before.best
    } else {
      @entries[i] == before
    }
  }

  edit entry = @entries[@selected]
  tip = entry.game.tip else return
  entry.game.take_step(tip.step)
  entry.record_if_over()
}

// Counts the score, if the move that was just made ended the run.
fn Entry.record_if_over(edit self) {
  if not @game.trip.is_over() { return }
  score = @game.trip.score()
  edit best = if @game.is_marked() { @best_with_tips } else { @best }
  best = max(score, best else score)
}

// A line's best scores change only as a run of it ends, and a marked run never changes the player's
// own.
spec fn keeps_records(before: [Entry], after: [Entry]) -> Bool {
  after.size == before.size and every i, entry in before {
    game = after[i].game
    has_ended = game.trip.is_over() and not entry.game.trip.is_over()
    score = game.trip.score()
    after[i].best == record(entry.best, has_ended and not game.is_marked(), score)
      and after[i].best_with_tips
        == record(entry.best_with_tips, has_ended and game.is_marked(), score)
  }
}

// A score that counts sets a record if it's the first, or a better one.
spec fn record(best: Int?, does_count: Bool, score: Int) -> Int? {
  if does_count and (best is none or (best is some(held) and score > held)) { score } else { best }
}
