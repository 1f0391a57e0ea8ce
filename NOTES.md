# Notes

## Open questions
The brief leaves these open. Each is decided as it says here.

- **Is a nudge only part of boarding?** No. The attendant may also nudge someone who already stands
  in an open doorway, and that uses up a push too.
- **How wide is "wide enough" for a coat?** Its smallest stated size, since a rider can hug a coat
  in on the way out. Nobody turns sideways, and nobody pushes on the way out.
- **Does a rider who is carried past several stations cost points at each?** No, only at their own
  stop. They get off at the first later one where they can.
- **Does a rider get off if a push frees them while the train is still at their stop?** No. Riders
  leave only as the train arrives, so that stop stays missed.
- **Do coats spring back between one rider's leaving and the next's?** No, only once the last has
  left. If they sprang back at once, they'd sometimes shut in a rider who now gets off.
- **Does a coat squeeze across the push, to fit a gap?** No, only along it. So a parka that steps in
  at full depth is refused a step to the side that it could have taken at its smallest size.
- **Does everyone get off at the last station?** No. Both sides open, but luggage can jam them, and
  a rider for that station who is jammed in has still missed their stop.

## Rules that must always hold
1. A push moves its whole chain or moves nobody, and it never moves anyone outside the chain.
2. Nobody is squeezed below their stated size, and luggage never changes shape.
3. Nobody stands on anybody else or in a wall, and nobody vanishes from the car.
4. Once a move is over, or the last rider has got off, no coat stays squeezed if there's room all
   along its side.
5. I can only push at an open doorway.
6. As the train arrives, a rider gets off if, and only if, their stop has come and a wide enough
   path leads all the way to an open door once those ahead have left. Nobody gets off at any other
   time, even if a later push at that station clears their way.
7. I score once for everyone I carry, and lose points only for a stop that was really missed.

## Other rules
- A coat squeezes only when it can't slide, and the push stops there. So the coat at the far end of
  a chain squeezes first.
- A rider starts outside at full size, and is pushed straight in until wholly inside. A step to the
  side is one more push after that. If any of those pushes jams, they don't board at all.
- A puffer coat, the only kind that gets narrower, takes a blocked step to the side by squeezing,
  and so still boards. It then springs back in its turn, after the coats that boarded earlier. Any
  other kind whose step to the side is blocked is refused.
- Nobody is pushed out of the car, even through an open door.
- Coats spring back after a whole move, or after the last rider has got off, and push nobody. The
  one who boarded first gets a disputed cell, and tries left, right, up and down in that order.
- Each station but the last allows a push for everyone waiting, and two more. Unused pushes don't
  carry over, and a refused push is free.
- With empty hands, A and D push only to the side, and not in first.
- A nudge is refused if everyone would be just as they were once coats had sprung back.
- Whoever is still waiting when the doors close is left behind, and earns and costs nothing.
- A rider is worth ten points for each cell of their smallest size. Half of a line's full score
  earns one star, three quarters two, and all of it three.
- Undo has no limit, and takes back a departure or a restart too. Each line keeps its game and its
  best finished score until the program ends.
- Undo puts back the car, the queue, the pushes and the score, but not the chosen rider or spot.
- A key that's pressed while riders walk off skips the rest of that, and then does its usual job.
- In a window that's smaller than 80×24, the game waits as it is, and of its keys only Q works.
- Esc counts however soon the next key follows. So Alt and a letter, which a terminal sends in the
  same way, is Esc and then that letter.
