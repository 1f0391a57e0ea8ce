# Reviews

## 2027-01-08, at 68bb292
Two bugs, both small. I found none in pushing, getting off, scoring, undo or the position that J
puts back. Each case starts in a fresh program, with Sunday Shuttle just opened.

### Bugs
1. **A run that has had a tip of its own can lose its mark, with no restart.**
   - Input: T, B, R, which leaves a marked bookmark and a new, unmarked run. Then 1, W, J, T, U,
     Enter, Enter, Enter, Esc.
   - Right: the run is still "with tips" after U, and the list shows "10 with tips". README.md and
     NOTES.md both say that a run is marked from its first tip, and the second T was this run's.
     NOTES.md lets U take away the mark that a jump brought, but not the one that a tip gave. With
     an unmarked bookmark (B, 1, W, J, T, U), the mark does stay.
   - Seen: U clears the mark, and the list shows "10 of 130" as the player's own best. A perfect
     run with J, T, U between all of its steps earned three stars.
2. **Esc is lost if a capital O or `[` comes right behind it.** This is unlikely to trouble anyone.
   - Input: Alt+Shift+O, or Esc and `[` at once. Wait half a second, and press 2, W.
   - Right: the list of lines, and then a push on First Snow. NOTES.md says that Esc counts however
     soon the next key follows, and that Alt and a letter is Esc and then that letter.
   - Seen: the game stays on Sunday Shuttle, and W boards a rider there. Alt+o works. Esc, capital P
     and 2, all sent at once, don't leave the line either.

### For the owner to decide
- **Should B, T, R, J give a tip for free?** It comes back to the very position of the tip, in an
  unmarked run. Doing that before every step earned three stars and "130 of 130". It follows from
  the answer to the second open question in NOTES.md.
- **Should J bring a bookmark's mark if you're already in its position?** After 1, W, T, B, R, 1, W,
  J, the run is unmarked, and its score counts as your own. Without the second 1, W, it's marked.
  NOTES.md says so, but README.md says that the jump brings the mark along.

### What I tried
- 392 random sessions on the built program, against a throwaway model of the rules. They mixed all
  five lines with undo, restarts, the list, 3,606 jumps and 10,843 tips. Places, queues, pushes,
  scores, stuck riders, marks, bookmarks and best scores all agreed. The model took its rule for
  undoing a jump from NOTES.md, so bug 1 was found by hand.
- In those, no tip was refused, fell below an earlier promise or closing the doors, or took half a
  second. 974 endgame tips matched a full search, and 1,337 ways back led to a full promise.
- B and J twice over, a replaced bookmark, and J after playing a finished line again.
- Windows from 1×1 to 300×100, Ctrl-Z and back, a closed terminal, no terminal, the keypad, Caps
  Lock and Num Lock, pasted text, the mouse, and letters that aren't ASCII.
- A long game. With 6,000 steps to undo, a key takes 8 ms and the program holds 34 MB.

## 2027-01-08, a second look, at 3b8f089
One more small bug. The code hasn't changed since the review above, so its two are still open. Each
case starts in a fresh program, with the line just opened.

### Bugs
1. **U and J swap empty hands for the first rider, so trying a nudge again boards someone.**
   - Input: on Sunday Shuttle, 1, W, 0, D, U, A. That nudges a commuter to the right, takes it back,
     and tries the left.
   - Right: empty hands are still chosen after U, so A nudges, and the score stays at 10. NOTES.md
     leaves the chosen rider and spot out of what U and J put back, and 1, W, 3, W, U does stay on 3.
     Empty hands were chosen both before and after the step that was undone.
   - Seen: U chooses rider 1, and A boards them, for a score of 20. J does the same, as in 1, W, B,
     0, D, J, D. The spot can move too: on Airport Link, 1, W, 0, D, →, U chooses the suitcase, and
     goes back to the left of the door.

### For the owner to decide
- **Should the way back look nearer before it sends you to the start?** README.md allows this, but
  it can cost a good run, and there's no redo. On Rush Hour, play the first 30 steps of the perfect
  run in src/solutions.stet by hand, then Enter, T. The way back is 31 presses of U, yet after just
  one, T promises all 580. Or play 26 steps, and T promises 580. Then U, T promises 570 and asks for
  25 presses, though the step that was just undone leads to the 580.
- **Should Q ask first?** It's next to W, A and 1, and one press ends the program, with every game,
  bookmark and star.
- **Should a held Enter stop at the end of the line?** It goes on through the list, and finishes the
  other lines too. Thirty presses on Sunday Shuttle ended a game that I'd left on First Snow, and
  gave all five lines a best score. Opening First Snow and four presses of U brought that game back.
- **Should Shift+Tab leave the line on the Linux console?** Elsewhere it goes back along the queue.
  There it can be sent as Esc and Tab, which opens the list, so 3, W then boards on Airport Link.
  That follows from the rule for Esc in NOTES.md.
- **Should two stars always say "there was room for one more"?** They do so right above "Left on a
  platform: 0", where the points were lost to a missed stop.

### What I tried
All of this was on the built program.
- 240 runs that began with part of a perfect run, to fill the car, and went on at random. In 581
  arrivals, the warnings about stuck riders, the counts and the points lost agreed with who stayed.
- The riders' walk off in those, frame by frame. All 3,572 went a cell at a time, and moved nobody.
- 1,421 tips in those. Typing a push as the tip's words gave it did what G did, and no tip took half
  a second.
- A first tip after each step of each perfect run, played by hand. It promised the full score, except
  in the first 25 steps of Rush Hour, where it promised 520 to 570 of 580.
- The function, cursor and keypad keys that terminfo lists for eight terminals. Only rxvt's F21, F22
  and Shift+Find swallow the next key. Also 3,000 arrows in a burst, and keys during a tip's search.
- Sixteen colors and none, signals during a search, a window that shrinks during the walk, and
  piped input or output.
