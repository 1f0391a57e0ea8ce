# Room for One More Rider

A pushing puzzle for the terminal, played from the doors of a subway car. You choose who boards
next, at which door and in which direction, and the push travels through the crowd. Coats squeeze
and spring back, luggage moves as a block, and everyone has to be able to get out at their stop.
There are five lines, and each can be run with everyone carried and no stop missed.

    stet build
    tmp/main

It needs a terminal of at least 80×24, and saves nothing. So Q asks before it quits: Y quits, and
any other key goes back. Ctrl-C quits at once.

    ╔════╡────┤├────╞════╗
    ║  ·  (~~>_<~~~)╭^_^╮║     The letter is a rider's stop.
    ║     (~~ D ~~~)╰ C ╯║
    ║╭T_T╮┏━━^_^━━━┓  ·  ║     >_<  is squeezed.
    ║╰!B!╯┗━━ C ━━━┛     ║     !B!  would be stuck at the next station.

| Key | What it does |
|-|-|
| 1 to 9, ↑ ↓ or Tab | Choose who boards next |
| 0 | Empty hands, to nudge someone who is in the doorway |
| ← → | Move along the open doors |
| W, S or Space | Push straight in |
| A, D | Push in, and then a step to the left or the right |
| Enter | Close the doors, and go to the next station |
| T, G | Ask for a tip, carry it out |
| L | Look down the line, at each later station and who waits there |
| B, J | Bookmark this position, jump to the bookmark |
| U or Backspace, R | Undo, restart |
| ? or H, Esc, Q | Help, the list of lines, quit |

The top of the screen shows which side opens at each station, and the stops of those who wait
there. You score a rider's points when they board, and lose twice that if they miss their stop.

## Bookmarks
B bookmarks the station, the car, the queue, the pushes left and the score, and the top row then
says so, as in "Bookmark: Bank, 70". Each line has one bookmark, which lasts until your next B there
or until you quit. B does nothing at the end of the line.

J jumps to the bookmark from anywhere on that line, the end included. It costs no push, and is one
step to undo. A run that's finished from a bookmark earns its stars and best score like any other.
But if the run was marked "with tips" at B, the jump brings that mark along, and no jump clears one.
Undoing the jump takes that mark away again, unless this run has had a tip of its own.

If you're already in the bookmarked position, J does nothing, even to the mark.

## Tips
T suggests one step, chooses its rider and spot, and promises a final score if you go on following
tips. G carries it out. If the promise is short of the full score, the tip also says how many presses
of U lead back to a tip that promises all of it.

Tips cost no points, but from its first tip a run is marked "with tips". It earns no stars, and the
list of lines shows your best score with tips only if it's higher than your own best, or you have
none. R begins an unmarked run.

A tip doesn't always find the best play. A low promise doesn't mean that a perfect run is impossible,
and a later tip may promise more. The promise is:

- never below what just closing the doors to the end would give, or what it was there before
- after you undo pushes or departures, never below any promise that you had further along them
- the full score at the start of a line
- at least 70% of that after any first push, and 85% after at least half of each line's
- the best possible at the last station where riders board, once three or fewer pushes are left

If T would promise the full score after one or two presses of U within this run, the way back is the
fewer of those. Only those two are searched. Beyond them, it leads to the latest position from which
a perfect run is already known. That's no further back than your last tip for the full score in this
run, or else its start, but a perfect run may be possible from somewhere nearer.

A tip takes under two seconds (the slowest that was measured took just under one), and the same keys
always give the same tips.

## What's proved
These hold for every crowd, as long as the program doesn't crash or hang. The "position" is what a
bookmark saves: the station, the car, the queue, the pushes left and the score. The "mark" is the
label "with tips".

- A push of one cell moves or squeezes everyone in its chain, and nobody else. It jams only if the
  crowd has no legal way to take that one push.
- Boarding pushes the newcomer in, a cell at a time, until they're inside, and then once to the side
  if you aimed there. A nudge is one push on whoever stands at the spot. Everyone ends up just where
  those pushes leave them, once coats have sprung back.
- A move is refused only if the line has ended, no pushes are left, the spot isn't in an open door
  that's wide enough, one of its pushes jams, or a nudge finds nobody or would change nothing. A
  refused move leaves the position as it was.
- Those who can't squeeze go just where they're aimed. Boarding straight into a clear doorway never
  jams, and disturbs nobody. A puffer coat is never refused for its step to the side.
- Nobody is ever below their stated size, on top of someone else or in a wall, and luggage keeps its
  shape. No push loses a rider or changes their stop.
- After every move and every stop, no coat stays squeezed if it has room to grow along a whole side.
  The coat that boarded first grows first, and tries left, right, up and down in that order.
- As the train arrives, a rider gets off only if their stop has come and a wide enough path leads
  right up to an open door, once those ahead have left. Anyone whose stop has come and who stays
  aboard had no such path at that moment. No boarding or nudge lets anyone off.
- Boarding adds that rider's points, which are ten for each cell of their smallest size. The only
  points lost are twice those of each rider who is still aboard at their own stop. Stars begin at
  half, three quarters and all of a line's full score.
- On the five lines, each station but the last allows a push for everyone waiting, and two more.
  Each boarding or nudge uses one, and none carries over.
- Closing the doors takes the train just one station on, and the line ends only at its last one.
  Choosing a rider or a spot doesn't change the position.
- Undo takes back every change to the position, one at a time, however many there have been.
- When a run ends, its score becomes your best on that line if it's the first or a higher one. A
  marked run counts only toward the best score with tips, and an unmarked one only toward your own.
- A tip's step is never refused, and carrying out the tip takes just that step. If that ends the
  line, you score at least what it promised. A new tip promises at least as much, whether you ask
  after that step, or after undo or a jump has brought you back to where you asked before.
- After you undo pushes or departures, a tip promises at least as much as any that you had further
  along those steps.
- After as many undos as a tip's way back says, a new tip promises the full score.
- Asking for a tip changes neither the position nor the steps to undo.
- A tip shows only in a marked run. Pushing, closing the doors and undoing either one leave the mark
  as it is. A restart clears it, and undoing the restart brings back the earlier run, marked as it
  was.
- Bookmarking saves the position and whether the run is marked, and changes nothing else. It does
  nothing at the end of the line. No move, tip, undo, restart or jump changes the bookmark.
- A jump puts back the bookmarked position exactly, as one more step to undo. It does nothing only
  if there's no bookmark, or you're in that position already, with the same riders carried and the
  same stops missed.
- After a jump to another position, the run is marked if it or the bookmark was, and otherwise not.
  Undo straight after that jump brings back the position, the mark and the steps to undo that you
  had before it.
- A run that has had a tip stays marked until a restart, whatever you undo or jump to within it.
  Undoing a jump takes away the mark that it brought if, and only if, this run has had no tip.

Working out where everyone goes in a boarding, a nudge or an arrival is also proved never to hang or
crash, unless it runs out of memory or stack. The rest of the program isn't. There, an index or a
sum that the compiler can't prove safe is checked as the program runs.

## What's only tested
- Which key does what, and which rider and spot it chooses. The proofs of a move begin once those
  are chosen.
- The screens, including a tip's words, the stars and the verdict that are shown, the warning about
  who would be stuck, and the riders' walk off.
- That each line keeps its position, its mark, its steps to undo, its bookmark and its best scores
  while you're at the list of lines, on another line, or looking down the line.
- That Q asks first, and that going back from the question changes nothing.
- That a jump does nothing when you've reached the bookmarked position in another order.
- How good a promise is: that it's no worse than closing the doors, the full score at the start, and
  the best possible near the end. Every first push is tried for the 70% and the 85%, and timed.
- That a tip is always found, that one which falls short has a way back, and how short that is.
- The table of sizes, adding up a line's full score, and that each line has a perfect run.

Of the colors, only the stops' are checked, and only for being different.

## The code
The rules know nothing about the screen. In src/, push, spring, route and alight each have one rule,
car puts them together, trip keeps the score, and lines has the puzzles. moves says what boarding
and nudging have to do, for the claims alone. For tips, search proposes a plan with the help of
outlook and position, solutions has a perfect one for each line, plan plays one by the real rules,
and adviser keeps the promises, and carries them back over an undo. position also tells whether a
jump would change anything. game and app hold the state of the interface, view has the keys, and the
rest draw.
