# Room for One More Rider

A pushing puzzle for the terminal, played from the doors of a subway car. You choose who boards
next, at which door and in which direction, and the push travels through the crowd. Coats squeeze
and spring back, luggage moves as a block, and everyone has to be able to get out at their stop.
There are five lines, and each can be run with everyone carried and no stop missed.

    stet build
    tmp/main

It needs a terminal of at least 80×24, and saves nothing.

    ╔════╡────┤├────╞════╗
    ║  ·  (~~>_<~~~)╭^_^╮║     The letter is a rider's stop.
    ║     (~~ D ~~~)╰ C ╯║
    ║╭T_T╮┏━━^_^━━━┓  ·  ║     >_<  is squeezed.
    ║╰!B!╯┗━━ C ━━━┛     ║     !B!  would be stuck at the next station.

| Key | What it does |
|-|-|
| 1 to 9, ↑ ↓ or Tab | Choose who boards next |
| 0 | Empty hands, to nudge someone who is in the doorway |
| ← → | Move along the open doors |
| W, S or Space | Push straight in |
| A, D | Push in, and then a step to the left or the right |
| Enter | Close the doors, and go to the next station |
| U or Backspace, R | Undo, restart |
| ? or H, Esc, Q | Help, the list of lines, quit |

The top of the screen shows which side opens at each station, and the stops of those who wait
there. You score a rider's points when they board, and lose twice that if they miss their stop.

## What's proved
These hold for every crowd, in any call that returns.

- A push of one cell moves or squeezes everyone in its chain, and nobody else. It jams only if the
  crowd has no legal way to take it. A boarding or a nudge that's refused changes nothing.
- Nobody is ever below their stated size, on top of someone else or in a wall, and luggage keeps its
  shape. No push loses a rider or changes their stop.
- After every move and every stop, no coat is still squeezed beside free room.
- A rider gets off only if their stop has come and a wide enough path leads to an open door, once
  those ahead have left. Anyone whose stop has come and who stays aboard had no such path.
- Boarding adds that rider's points. The only points lost are twice those of each rider who is
  still aboard at their own stop.

## What's only tested
- That boarding and nudging make the right pushes, on the right rider, and what counts as an open
  doorway for pushing or for getting off. Also that a nudge which only dents a coat is refused.
- The table of sizes and points, and that each line has a perfect run.
- The keys, the screen, the warning about who would be stuck, undo and the stars.

Indexes and arithmetic that the compiler can't prove safe are checked at run time.

## The code
The rules know nothing about the screen. In src/, push, spring, route and alight each have one rule,
car puts them together, trip keeps the score, and lines has the puzzles. game and app hold the state
of the interface, view has the keys, and the rest draw.
