# Notes

## Open questions
None.

## Rules that must always hold
1. A push moves its whole chain or moves nobody, and it never moves anyone outside the chain.
2. Nobody is squeezed below their stated size, and luggage never changes shape.
3. Nobody stands on anybody else or in a wall, and nobody vanishes from the car.
4. Once a move is over, or the last rider has got off, no coat stays squeezed if there's room all
   along its side.
5. I can only push at an open doorway.
6. As the train arrives, a rider gets off if, and only if, their stop has come and a wide enough
   path leads all the way to an open door once those ahead have left. Nobody gets off at any other
   time, even if a later push at that station clears their way.
7. I score once for everyone I carry, and lose points only for a stop that was really missed.
8. A tip's step is never refused, and if I follow tips to the end, I score at least what each of
   them promised.
9. Asking for a tip or looking down the line moves nobody, and changes neither my pushes, my score
   nor my steps to undo.
10. A run that's marked "with tips" never changes my stars or my own best score.
11. After J, the station, the car, the queue, the pushes and the score are exactly as they were at
    that line's last B, whatever I did in between.
12. U straight after a jump puts me back exactly where I jumped from.
13. A run that has had a tip stays marked until I restart, whatever I undo or jump to within that
    run.
14. Asking to quit and then going back changes no game, bookmark or best score.
15. After as many presses of U as the way back says, T promises the full score.

## Other rules
- The attendant may nudge someone who already stands in an open doorway, and that uses up a push.
- A path is wide enough for a coat at its smallest stated size. Nobody turns sideways, and nobody
  pushes on the way out.
- A rider who is carried past their stop costs points only there, and gets off at the first later
  station where they can. A push that frees them at their own stop leaves it missed.
- Both sides open at the last station, but a rider for it who is jammed in has missed their stop.
- A coat squeezes only along a push, and never across it to fit a gap.
- A coat squeezes only when it can't slide, and the push stops there. So the coat at the far end of
  a chain squeezes first.
- A rider starts outside at full size, and is pushed straight in until wholly inside. A step to the
  side is one more push after that. If any of those pushes jams, they don't board at all.
- A puffer coat, the only kind that gets narrower, takes a blocked step to the side by squeezing,
  and so still boards. It then springs back in its turn, after the coats that boarded earlier. Any
  other kind whose step to the side is blocked is refused.
- Nobody is pushed out of the car, even through an open door.
- Coats spring back after a whole move, or after the last rider has got off, and push nobody. The
  one who boarded first gets a disputed cell, and tries left, right, up and down in that order.
- Each station but the last allows a push for everyone waiting, and two more. Unused pushes don't
  carry over, and a refused push is free.
- With empty hands, A and D push only to the side, and not in first.
- A nudge is refused if everyone would be just as they were once coats had sprung back.
- Whoever is still waiting when the doors close is left behind, and earns and costs nothing.
- A rider is worth ten points for each cell of their smallest size. Half of a line's full score
  earns one star, three quarters two, and all of it three.
- The verdict for two stars says that there was room for one more only if someone was left on a
  platform. Otherwise it says that not everyone got off at their stop.
- Undo has no limit, and takes back a departure, a restart or a jump too. Each line keeps its game,
  its bookmark and its best finished score until the program ends.
- Undo and J put back the car, the queue, the pushes and the score, but not the chosen rider or spot.
  Those stay as they are, as far as the queue and the open doors allow.
- Empty hands stay chosen through U and J, at the same spot if its door is open, and otherwise the
  nearest along the car. But if nobody was waiting before the key and somebody is after it, rider 1
  is chosen.
- R is a step to undo after a tip, even before any move, so U brings the marked run back. At the
  start of an unmarked run, R leaves nothing to undo.
- J does nothing in the bookmarked position, not even to the mark. That goes for the same position
  reached in another order too, unless coats boarded in another order, since that settles who
  springs back first.
- A tip's way back counts a jump as one press of U, and may lead back past it. It never stops at
  the end of the line, even of a perfect run, since T does nothing there.
- A tip goes away when the trip changes, the run is restarted, or another rider or spot is chosen.
  It stays through a refused push, a key that chooses what's already chosen, B, the help, the look
  down the line, the question before quitting and a visit to another line.
- G does just what the keys for the tip's step would do. It does nothing with no tip showing, and T
  does nothing at the end of the line.
- A tip's promise is kept whether its step is taken by G or by hand. Each line remembers its
  promises until the program ends, through undo and restarts. Undoing a push or a departure carries
  a promise back with it, but undoing a jump or a restart doesn't.
- A run is marked from its first tip. Undoing a push or a departure keeps the mark, and so does
  visiting another line. R, or playing a finished line again, begins an unmarked run, and undoing
  that brings back the earlier run, marked as it was.
- A bookmark carries the mark if the run was marked at B. A tip that comes after B doesn't mark the
  bookmark, so B, T, R, J gives an unmarked run.
- Undoing a jump takes away the mark that it brought, unless this run has had a tip of its own. A
  jump to an unmarked bookmark doesn't clear the mark.
- A score counts as marked or not when the run ends. Undoing that end and asking for a tip doesn't
  take away a best score that was already earned.
- Any key closes the look down the line, and does nothing else. Looking doesn't mark the run.
- At the end of the line, L opens as usual, and says that no stations are left.
- A key that's pressed while riders walk off skips the rest of that, and then does its usual job.
- In a window that's smaller than 80×24, the game waits as it is, and of its keys only Q works.
  That quits at once, and Y doesn't answer a question that's hidden.
- In the help or the look down the line, Q only closes that page. Ctrl-Z takes away any of the
  three pages, those two and the question before quitting, and still suspends the program.
- Esc counts however soon the next key follows. So Alt and a letter, which a terminal sends in the
  same way, is Esc and then that letter. The limit is that Esc is lost when `[`, a capital O, or a
  capital P or `]` and a digit come at once, since terminals begin their own keys and replies that
  way. The last two can swallow the next keys as well, and so can the starts of a few rarer replies,
  such as `P>` and `_G`.
- Esc followed by Tab is those two keys, even on a terminal that sends Shift+Tab that way.
- A held Enter goes on from the end of a line, through the list and into the next line.
