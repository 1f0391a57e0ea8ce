# Reviews

## 2027-01-08, at 68bb292
Two bugs, both small. I found none in pushing, getting off, scoring, undo or the position that J
puts back. Each case starts in a fresh program, with Sunday Shuttle just opened.

### Bugs
1. **A run that has had a tip of its own can lose its mark, with no restart.**
   - Input: T, B, R, which leaves a marked bookmark and a new, unmarked run. Then 1, W, J, T, U,
     Enter, Enter, Enter, Esc.
   - Right: the run is still "with tips" after U, and the list shows "10 with tips". README.md and
     NOTES.md both say that a run is marked from its first tip, and the second T was this run's.
     NOTES.md lets U take away the mark that a jump brought, but not the one that a tip gave. With
     an unmarked bookmark (B, 1, W, J, T, U), the mark does stay.
   - Seen: U clears the mark, and the list shows "10 of 130" as the player's own best. A perfect
     run with J, T, U between all of its steps earned three stars.
2. **Esc is lost if a capital O or `[` comes right behind it.** This is unlikely to trouble anyone.
   - Input: Alt+Shift+O, or Esc and `[` at once. Wait half a second, and press 2, W.
   - Right: the list of lines, and then a push on First Snow. NOTES.md says that Esc counts however
     soon the next key follows, and that Alt and a letter is Esc and then that letter.
   - Seen: the game stays on Sunday Shuttle, and W boards a rider there. Alt+o works. Esc, capital P
     and 2, all sent at once, don't leave the line either.

### For the owner to decide
- **Should B, T, R, J give a tip for free?** It comes back to the very position of the tip, in an
  unmarked run. Doing that before every step earned three stars and "130 of 130". It follows from
  the answer to the second open question in NOTES.md.
- **Should J bring a bookmark's mark if you're already in its position?** After 1, W, T, B, R, 1, W,
  J, the run is unmarked, and its score counts as your own. Without the second 1, W, it's marked.
  NOTES.md says so, but README.md says that the jump brings the mark along.

### What I tried
- 392 random sessions on the built program, against a throwaway model of the rules. They mixed all
  five lines with undo, restarts, the list, 3,606 jumps and 10,843 tips. Places, queues, pushes,
  scores, stuck riders, marks, bookmarks and best scores all agreed. The model took its rule for
  undoing a jump from NOTES.md, so bug 1 was found by hand.
- In those, no tip was refused, fell below an earlier promise or closing the doors, or took half a
  second. 974 endgame tips matched a full search, and 1,337 ways back led to a full promise.
- B and J twice over, a replaced bookmark, and J after playing a finished line again.
- Windows from 1×1 to 300×100, Ctrl-Z and back, a closed terminal, no terminal, the keypad, Caps
  Lock and Num Lock, pasted text, the mouse, and letters that aren't ASCII.
- A long game. With 6,000 steps to undo, a key takes 8 ms and the program holds 34 MB.
