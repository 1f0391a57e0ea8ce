# Room for One More Rider

This is a pushing puzzle for the terminal, in which you're the attendant on a subway platform. Your
job is to get everyone into the car, and to pack them so that each can still get out at their stop.
You choose who boards next, at which door and in which direction, and the push travels through the
crowd. Coats squeeze and spring back, but luggage moves as a block. There are five lines, and each
can be run with everyone carried and no stop missed.

## Running it
You need Stet, and a terminal of at least 80×24. Run these in this folder:

    stet build
    tmp/main

The game saves nothing, so Q asks before it quits. Y then quits, and any other key goes back. Ctrl-C
quits at once.

## A first station
The game opens at the list of lines. Press these keys:

1. Press **1** to open Sunday Shuttle. Six commuters are waiting at Alder Street, and the letter on
   each is the first letter of their stop.
2. Press **1 W 1 W 2 W 1 W**. A digit chooses someone from the queue, and W pushes them straight in.
   The three for Docks go in first, which leaves the one for Canal by the door.
3. Press **→** to move to the other half of the door.
4. Press **1 W 1 W** to board the two for Bank.
5. Press **Enter** to close the doors.

The two for Bank walk off there, and then you see this:

     Sunday Shuttle                                                 Score 60 of 130
      Alder Street ↓ ──[Bank ↓]── Canal ↓ ── Docks ↑↓
                        ▲ here    DDD

                                 ╔════════════════════╗
                                 ║  ·  ╭^_^╮  ·    ·  ║
                                 ║     ╰ D ╯          ║
                                 ║  ·  ╭^_^╮  ·    ·  ║
                                 ║     ╰ D ╯          ║
                                 ║  ·  ╭^_^╮  ·    ·  ║
                                 ║     ╰ D ╯          ║
                                 ║  ·  ╭^_^╮  ·    ·  ║
                                 ║     ╰ C ╯          ║
                                 ╚════╡          ╞════╝
                                            ◀ ▲ ▶
     Waiting at Bank                                                  6 pushes left


     \\ // ╭^_^╮ ╭^_^╮ ╭^_^╮ ╭^_^╮
     nudge ╰ D ╯ ╰ D ╯ ╰ C ╯ ╰ D ╯
       0    [1]    2     3     4
                        Commuter for Docks: 1×1 rigid, 10 points
                        2 got off, and nobody missed this stop.
        1-9 who   ←→ where   A W D push   Enter depart   U undo   T tip   ? help

The arrow by each station shows which side of the car opens there, and the letters below it are the
stops of those who wait there. `◀ ▲ ▶` is your spot at the door, and `[1]` is the chosen rider. In a
fuller car, a squeezed coat has the face `>_<`, and a rider who would be stuck at the next station
is shown as `!B!`.

## How to play
On the list of lines, press a line's number, or choose it with ↑ and ↓ and press Enter or Space.
These keys work once a line is open:

| Key | What it does |
|-|-|
| 1 to 9, ↑ ↓ or Tab | Choose who boards next. |
| 0 | Empty your hands, to nudge someone who is in the doorway. |
| ← → | Move along the open doors. |
| W, S or Space | Push straight in. |
| A, D | Push in, and then a step to the left or the right. |
| Enter | Close the doors and go to the next station, or from the last one back to the list. |
| T, G | Ask for a tip, and carry it out. |
| L | Look down the line, at each later station and who waits there. |
| B, J | Bookmark this position, and jump to the bookmark. |
| U or Backspace | Undo a push, a departure, a jump or a restart, as far back as you like. |
| R | Restart the line. |
| ? or H | Show the help. |
| Esc | Go back to the list of lines. |
| Q | Quit. |

Each station but the last allows a push for everyone waiting, and two more. A boarding or a nudge
uses one, a refused push is free, and unused ones don't carry over.

You score a rider's points when they board, ten for each cell of their smallest size, and lose twice
that if they miss their stop. Anyone who is still waiting when the doors close is left behind, and
earns and costs nothing. Half of a line's full score earns one star, three quarters earns two, and
all of it earns three.

Each line keeps its game, its bookmark and its best scores until you quit. Opening a line that you
had finished restarts it.

### Bookmarks
B bookmarks your *position*, which is the station, the car, the queue in its order, the pushes left
and the score. The top row then says so, as in "Bookmark: Bank, 70". Each line has one bookmark,
which your next B there replaces. B does nothing at the end of the line.

J jumps to the bookmark from anywhere on that line, the end included. It costs no push, and is one
step to undo. A run that's finished from a bookmark earns its stars and best score like any other.
If you're already in the bookmarked position, J does nothing.

### Tips
T suggests one step, chooses its rider and spot, and promises a final score if you go on following
tips. G carries it out. A tip takes under two seconds, and the same keys always give the same tips.

A tip doesn't always find the best play. A low promise doesn't mean that a perfect run is
impossible, and a later tip may promise more. You can count on this much:

- A promise is never below what just closing the doors to the end would give, or what it was there
  before.
- After you undo pushes or departures, it's never below any that you had further along them.
- At the start of a line, it's the full score.
- It's at least 70% of that after any first push, and 85% after at least half of each line's first
  pushes.
- At the last station where riders board, it's the best possible once three or fewer pushes are
  left.

If the promise is short of the full score, the tip also gives the *way back*, which is how many
presses of U lead to a tip that promises all of it. If one or two presses within this run would do,
it's the fewer of those. Only those two are searched. Beyond them, it leads to the latest position
from which a perfect run is already known. That's no further back than your last tip for the full
score in this run, or else its start, but a perfect run may be possible from somewhere nearer.

### The mark "with tips"
Tips cost no points, but a run that's marked "with tips" earns no stars, and its score is kept apart
from your own best. The list of lines shows your best score with tips only if it's higher than your
own best, or you have none.

- A run is marked from its first tip, whatever you then undo or jump to within it.
- A bookmark is marked if the run was marked when you pressed B, and a later tip doesn't mark it.
  Jumping to a marked one from another position marks the run, and no jump clears a mark. Undoing
  the jump takes away the mark that it brought, unless this run has had a tip of its own.
- A restart begins an unmarked run. Undoing it brings back the earlier run, marked as it was.

## What's proved
`stet prove` shows that these hold for every crowd, as long as the program doesn't crash or hang.

### Pushing
- A push of one cell moves or squeezes everyone in its chain, and nobody else. It jams only if the
  crowd has no legal way to take that one push.
- Boarding pushes the newcomer in, a cell at a time, until they're inside, and then once to the side
  if you aimed there. A nudge is one push on whoever stands at the spot. Everyone ends up just where
  those pushes leave them, once coats have sprung back.
- A move is refused only if the line has ended, no pushes are left, the spot isn't in an open door
  that's wide enough, one of its pushes jams, or a nudge finds nobody or would change nothing. A
  refused move leaves the position as it was.
- Those who can't squeeze go just where they're aimed. Boarding straight into a clear doorway never
  jams, and disturbs nobody. A puffer coat is never refused for its step to the side.

### Sizes and springing back
- Nobody is ever below their stated size, on top of someone else or in a wall, and luggage keeps its
  shape. No push loses a rider or changes their stop.
- After every move and every stop, no coat stays squeezed if it has room to grow along a whole side.
  The coat that boarded first grows first, and tries left, right, up and down in that order.

### Stations and scores
- As the train arrives, a rider gets off only if their stop has come and a wide enough path leads
  right up to an open door, once those ahead have left. Anyone whose stop has come and who stays
  aboard had no such path at that moment. No boarding or nudge lets anyone off.
- Boarding adds that rider's points, which are ten for each cell of their smallest size. The only
  points lost are twice those of each rider who is still aboard at their own stop. Stars begin at
  half, three quarters and all of a line's full score.
- On the five lines, each station but the last allows a push for everyone waiting, and two more.
  Each boarding or nudge uses one, and none carries over.
- Closing the doors takes the train just one station on, and the line ends only at its last one.
- When a run ends, its score becomes your best on that line if it's the first or a higher one. A
  marked run counts only toward the best score with tips, and an unmarked one only toward your own.

### What a tip promises
The search for a tip isn't proved. Each plan that it proposes is checked on every tip, by playing it
by the real rules, and these proofs rest on that check.

- A tip's step is never refused, and carrying out the tip takes just that step. If that ends the
  line, you score at least what it promised. A new tip promises at least as much, whether you ask
  after that step, or after undo or a jump has brought you back to where you asked before.
- After you undo pushes or departures, a tip promises at least as much as any that you had further
  along those steps.
- After as many undos as a tip's way back says, a new tip promises the full score.
- Asking for a tip changes neither the position nor the steps to undo.

### Undo and bookmarks
- Choosing a rider or a spot doesn't change the position.
- Undo takes back every change to the position, one at a time, however many there have been.
- Bookmarking saves the position and whether the run is marked, and changes nothing else. It does
  nothing at the end of the line. No move, tip, undo, restart or jump changes the bookmark.
- A jump puts back the bookmarked position exactly, as one more step to undo. It does nothing only
  if there's no bookmark, or you're in that position already, with the same riders carried and the
  same stops missed.
- Undo straight after a jump to another position brings back the position, the mark and the steps to
  undo that you had before it.

### Which runs are marked
- A tip shows only in a marked run. Pushing, closing the doors and undoing either one leave the mark
  as it is. A restart clears it, and undoing the restart brings back the earlier run, marked as it
  was.
- After a jump to another position, the run is marked if it or the bookmark was, and otherwise not.
- A run that has had a tip stays marked until a restart, whatever you undo or jump to within it.
  Undoing a jump takes away the mark that it brought if, and only if, this run has had no tip.

### Crashes and hangs
Working out where everyone goes in a boarding, a nudge or an arrival is also proved never to hang or
crash, unless it runs out of memory or stack. The rest of the program isn't. There, an index or a
sum that the compiler can't prove safe is checked as the program runs.

## What's only tested
`stet test --thorough --scripts` runs the tests, which check these things on examples and on random
play:

- Each key does its job, and chooses the right rider and spot. The proofs of a move begin once those
  are chosen.
- The screens show the right things, including a tip's words, the stars, the verdict, the tally, the
  scores on the list, the warning about who would be stuck, and the riders' walk off.
- Each line keeps its position, its mark, its steps to undo, its bookmark and its best scores while
  you're at the list of lines, on another line, or looking down the line.
- Q asks first, and going back from the question changes nothing.
- A jump does nothing when you've reached the bookmarked position in another order.
- A promise is no worse than closing the doors, is the full score at the start, and is the best
  possible near the end. Every first push is tried for the 70% and the 85%, and its tip is timed.
- A tip is always found, one that falls short has a way back, and that's as short as described.
- The table of sizes is right, each line's full score adds up, and each line has a perfect run.

Of the colors, only the stops' are checked, and only for being different.

## The code
SPEC.md is the brief. NOTES.md has the rules that must always hold, and the finer ones that this
page leaves out. `.ci/run` has the checks that a change has to pass. The files below are in `src/`.

**The rules** know nothing about the screen.
- `grid.stet` describes the floor, and `rider.stet` describes the riders and their sizes.
- `push.stet` sends a push through a crowd, and `spring.stet` lets coats spring back.
- `route.stet` finds a rider's way out, and `alight.stet` decides who gets off.
- `car.stet` puts those together as boarding, nudging and arriving.
- `moves.stet` says again what boarding and nudging have to do, for the claims alone.
- `line.stet` describes a line, and `lines.stet` has the five puzzles.
- `trip.stet` follows one run along a line, and keeps its score.
- `position.stet` says whether two trips are in the same position, which is what J asks.

**Tips** come from plans, which are lists of steps to the end of the line.
- `search.stet` proposes a plan, guided by the estimates in `outlook.stet`.
- `solutions.stet` has a perfect plan for each line.
- `plan.stet` plays a plan by the real rules.
- `adviser.stet` remembers plans, so that promises are kept.
- `situation.stet` defines what plans are filed under. A *situation* is a position without the score
  or the queue's order.

**The interface** turns keys into commands, and draws the result.
- `game.stet` holds the game on one line. Its commands are in `game/`, with a file for each subject.
- `app.stet` holds the five games and their best scores.
- `view.stet` says what each key does, and `main.stet` takes over the terminal.
- Each file whose name ends in `_screen.stet` draws one screen, with the help of `page.stet`,
  `picture.stet` and `wording.stet`. `walk_off.stet` makes the scenes of riders leaving.

**The tests** of a file are beside it, as `push.tests` is beside `push.stet`.
- `playing/` has the tests that press keys and read the screen, with a file for each subject. They
  all play through `playing/player.tests`.
- `sketch.tests` lets a test draw a crowd, and `careless.tests` has random play and a slow model of
  the best play.
- The scripts in the project's `test/` folder run the built program, and time its tips.

The spec functions and the slow models repeat the rules on purpose. Keep them apart from the code
that they check.
