// The state of the interface.
import ./game { Game }
import ./lines

pub data App { game: Game }

pub fn App.new() -> App { App { game: Game.new(lines.all[0]) } }
