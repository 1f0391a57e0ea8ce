// The state of the interface: a game on each line, and which one is in view.
import ./game { Game }
import ./lines

pub type Screen = menu | game

// A page that covers the screen until the next key.
pub type Overlay = help | stations_ahead

// `best` is the highest score of any finished run since the program started.
pub data Entry { game: Game, best: Int? = none }

pub data App {
  entries: List<Entry>,
  selected: Size = 0,
  screen: Screen = :menu,
  overlay: Overlay? = none,
}

pub fn App.new() -> App {
  App { entries: lines.all.map(line => Entry { game: Game.new(line) }) }
}

pub fn App.game(self) -> edit Game { @entries[@selected].game }

pub fn App.cycle_line(edit self, step: Int) {
  @selected = (@selected + step).floor_mod(@entries.size)
}

// Picks up where the player left that line, unless they had finished it.
pub fn App.play(edit self) {
  if @game().trip.is_over() { @game().restart() }
  @screen = :game
}

// Goes on to the next station, or from the last one back to the menu.
pub fn App.proceed(edit self) {
  // A line's best changes only as a run of it ends, and then only if it's the first or a better
  // one.
  claim @entries.size == old @entries.size and every i, before in old @entries {
    trip = @entries[i].game.trip
    is_record = before.best is none or (before.best is some(best) and trip.score() > best)
    if trip.is_over() and not before.game.trip.is_over() and is_record {
      @entries[i].best == trip.score()
    } else {
      @entries[i].best == before.best
    }
  }

  edit entry = @entries[@selected]
  if entry.game.trip.is_over() {
    @cycle_line(1)
    @screen = :menu
    return
  }

  entry.game.close_doors()
  if entry.game.trip.is_over() {
    score = entry.game.trip.score()
    entry.best = max(score, entry.best else score)
  }
}
