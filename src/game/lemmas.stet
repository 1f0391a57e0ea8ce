// Claims about several commands in a row. The program calls none of this. These are ordinary
// functions only because a spec function can't assume that a command returns.
part of game

// Undo straight after a jump goes back to just where the player was.
pub proof fn jump_is_undone(game: Game) {
  claim if after_undone_jump(game) is some(back) {
    back.trip == game.trip and back.mark == game.mark and back.past == game.past
  }
}

// The game after J and then U, or none if the jump goes nowhere.
fn after_undone_jump(game: Game) -> Game? {
  var next = copy game
  next.jump()
  if next.trip == game.trip { return none }
  next.undo()
  next
}

// The game after as many presses of U as its tip's way back says, and then T.
fn after_way_back(game: Game) -> Game {
  // The tip that's showing then promises the full score.
  claim if game.tip?.way_back is not none {
    result.tip is some(tip) and tip.promise >= result.trip.line.full_score()
  }

  undos = game.tip?.way_back else return game
  var back = copy game
  for done in 0..undos {
    invariant back.past == game.past[..game.past.size - done]
    invariant if done > 0 {
      back.trip == game.past[back.past.size].trip and back.tip is none
    }

    back.undo()
  }

  spec target = game.past[game.past.size - undos].trip
  proof adviser.promise_is_kept(game.adviser, back.adviser, target, target.line.full_score())
  back.ask_for_tip()
  back
}
