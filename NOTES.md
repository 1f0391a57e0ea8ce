# Notes

## Open questions
The brief leaves these open. Each is decided as it says here.

- **Is a nudge only part of boarding?** No. The attendant may also nudge someone who already stands
  in an open doorway, and that uses up a push too.
- **How wide is "wide enough" for a coat?** Its smallest stated size, since a rider can hug a coat
  in on the way out. Nobody turns sideways, and nobody pushes on the way out.
- **Does a rider who is carried past several stations cost points at each?** No, only at their own
  stop. They get off at the first later one where they can.

## Rules that must always hold
1. A push moves its whole chain or moves nobody, and it never moves anyone outside the chain.
2. Nobody is squeezed below their stated size, and luggage never changes shape.
3. Nobody stands on anybody else or in a wall, and nobody vanishes from the car.
4. A squeezed coat springs back as soon as there's room beside it.
5. I can only push at an open doorway.
6. A rider gets off if, and only if, their stop has come and a wide enough path leads to an open
   door once those ahead have left.
7. I score once for everyone I carry, and lose points only for a stop that was really missed.
