# Notes

## Open questions
- The spec doesn't say what happens if the piano arrives before the history is pieced together.
  Since it "can always be pieced together", the piano waits at the window until the player says to
  bring it in.
- The spec names no way to lose, so there is none: a rope that gets too far ahead jams, and the
  piano never falls.

## What must always hold
1. A relative's rope only rises while they're talking. An indignant one shoots up, a wistful one
   slows down, and a sulking one doesn't move.
2. Whatever I've said so far, I can still get the piano up and piece the whole history together.
3. Any sulk can be mended.
4. Relatives know only what they witnessed or were told, and they remember who told them.
5. Every tilt shakes out a ticket or a letter.
6. Grandfather quotes my worst fib, in my own words, and never one that I didn't tell.
7. Whatever I type gets an answer. If nobody understands it, it's misheard, and does no harm.
