# Notes

## Open questions
None.

## Rules that must always hold
1. A push moves its whole chain or moves nobody, and it never moves anyone outside the chain.
2. Nobody is squeezed below their stated size, and luggage never changes shape.
3. Nobody stands on anybody else or in a wall, and nobody vanishes from the car.
4. Once a move is over, or the last rider has got off, no coat stays squeezed if there's room all
   along its side.
5. I can only push at an open doorway.
6. As the train arrives, a rider gets off if, and only if, their stop has come and a wide enough
   path leads all the way to an open door once those ahead have left. Nobody gets off at any other
   time, even if a later push at that station clears their way.
7. I score once for everyone I carry, and lose points only for a stop that was really missed.
8. A tip keeps its word. Its step is never refused, and if I follow tips to the end, I score at
   least what each of them promised. After as many presses of U as its way back says, T promises the
   full score.
9. Asking for a tip or looking down the line moves nobody, and changes neither my pushes, my score
   nor my steps to undo.
10. A run that has had a tip stays marked "with tips" until I restart, whatever I undo or jump to
    within that run. A marked run never changes my stars or my own best score.
11. After J, the position is exactly as it was at that line's last B, whatever I did in between. U
    straight after a jump puts me back exactly where I jumped from.
12. Asking to quit and then going back changes no game, bookmark or best score.

## Other rules
These are the ones that neither SPEC.md nor README.md gives.

### Pushing
- A coat squeezes only along a push, never across it to fit a gap, and only when it can't slide. The
  push stops there, so the coat at the far end of a chain squeezes first.
- A rider starts outside at full size. If their step to the side is blocked, they don't board at
  all, unless they're in a puffer coat, which takes that step by squeezing.
- With empty hands, A and D push only to the side, and not in first.
- A coat never springs back in the middle of a move or while riders are getting off, and it pushes
  nobody when it does. A nudge that's wholly undone by coats springing back is refused.
- Nobody is pushed out of the car, even through an open door.

### Getting off, and the end of the line
- A path is wide enough for a coat at its smallest stated size. Nobody turns sideways, and nobody
  pushes on the way out.
- A rider who misses their stop gets off at the first later station where they can.
- Both sides open at the last station, but a rider for it who is jammed in has missed their stop.
- The verdict for two stars says that there was room for one more only if someone was left on a
  platform. Otherwise it says that not everyone got off at their stop.
- A score counts as marked or not when the run ends. Undoing that end and asking for a tip doesn't
  take away a best score that was already earned.

### Undo, restarts and jumps
- U and J keep the chosen rider or empty hands, as far as the queue allows. They keep the spot if
  its door is open, and otherwise take the nearest along the car. But if nobody was waiting before
  the key and somebody is after it, rider 1 is chosen.
- Before any move, R is a step to undo only if the run is marked.
- The bookmarked position counts as the same one if it's reached in another order, unless coats
  boarded in another order, since that settles who springs back first.

### Tips
- A tip goes away when the position changes, the run is restarted, or another rider or spot is
  chosen. It stays through a refused push, a key that chooses what's already chosen, B, the help,
  the look down the line, the question before quitting and a visit to another line.
- G does just what the keys for the tip's step would do, so a promise is kept either way. G does
  nothing with no tip showing, and T does nothing at the end of the line.
- Each line remembers its promises until the program ends, through undo and restarts. Undoing a jump
  or a restart carries no promise back with it.
- The way back counts a jump as one press of U, and may lead back past it. It never stops at the end
  of the line, even of a perfect run.

### Keys and the window
- Any key, even Q, closes the help or the look down the line, and does nothing else. The exceptions
  are Ctrl-C, which quits, and Ctrl-Z, which closes either of those or the question before quitting,
  and suspends the program.
- Looking down the line doesn't mark the run. At the end of the line, it says that no stations are
  left.
- A key that's pressed while riders walk off skips the rest of that, and then does its usual job.
- In a window that's smaller than 80×24, the game waits as it is, and of its keys only Q works.
  That quits at once, and Y doesn't answer a question that's hidden.
- Esc counts however soon the next key follows, with one limit. It's lost when `[`, a capital O, or
  a capital P or `]` and a digit come at once, since terminals begin their own keys and replies that
  way. The last two can swallow the next keys as well, and so can the starts of rarer replies, such
  as `P>` and `_G`. Otherwise, a key that a terminal sends as Esc and another key counts as those
  two, as Alt and a letter does, and on some terminals Shift+Tab.
