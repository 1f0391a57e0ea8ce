// The state of the interface: a game on each line, and which one is in view.
import ./game { Game }
import ./lines

pub type Screen = menu | game

// `best` is the highest score of any finished run since the program started.
pub data Entry { game: Game, best: Int? = none }

pub data App {
  entries: List<Entry>,
  selected: Size = 0,
  screen: Screen = :menu,
  is_help_open: Bool = false,
}

pub fn App.new() -> App {
  App { entries: lines.all.map(line => Entry { game: Game.new(line) }) }
}

pub fn App.game(self) -> edit Game { @entries[@selected].game }

pub fn App.cycle_line(edit self, step: Int) {
  @selected = (@selected + step).floor_mod(@entries.size)
}

// Picks up where the player left that line, unless they had finished it.
pub fn App.play(edit self) {
  if @game().trip.is_over() { @game().restart() }
  @screen = :game
}

// Goes on to the next station, or from the last one back to the menu.
pub fn App.proceed(edit self) {
  edit entry = @entries[@selected]
  if entry.game.trip.is_over() {
    @cycle_line(1)
    @screen = :menu
    return
  }

  entry.game.close_doors()
  if entry.game.trip.is_over() {
    score = entry.game.trip.score()
    entry.best = max(score, entry.best else score)
  }
}
