# Notes

## Rules that must always hold
1. His glass and mine obey the same arithmetic.
2. Any change of pace or direction rocks my water, and the same ripple reaches the other glass
   exactly one turn later.
3. What I'm shown before I choose is what happens, whatever he does. No spill is a surprise.
4. A spill costs me one turn, and never more.
5. Neither of us can keep the other from the far table.
6. The first to stand at the far table with a full glass wins.
7. Every room can be won, though he looks ahead and never sees my choice.
8. Every race ends, whatever I do. Turns that I take back are no part of it.
9. A move takes me straight ahead by my pace, and never through a table or a wall.
10. After going back, the race goes on exactly as if I had never made the moves that I took back.
11. Advice is never wrong. Following hints wins on the turn named, no moves win sooner, and when I'm
    told that no moves win by turn 15, none do. I'm never told that it's too late while the race is
    still going on.
12. Asking for a hint never changes the race.
13. The moves that a line plays do just what they'd have done typed one to a line, with the same
    observations.
14. Any answer comes within 3 seconds, for lines of up to 50 million moves. A longer line is still
    played, but may take longer.
15. A spill of mine refers me to the observation of B's last dead stop before that turn in this
    race, if that was within four turns and no other spill of mine has referred to it. A stop or a
    spill that I took back counts for nothing.

## Other rules
### The race
- You stop on reaching the far table, with no bump.
- A ripple that arrives while you refill lands in the fresh glass. It's never enough to spill it.

### What you type
- Case is ignored, and so is whitespace at the ends of a line. Only spaces may come between the
  letters of a line of moves, and a refill uses none of its letters.
- `faster` at a run, `slower` at a standstill, a line that isn't understood and a `back` that can't
  be done each get one line saying why. The N of `back N` has to be in digits.
- A blank line in a race, or a move or a line of moves after its verdict, gets just the prompt.
- When a line of moves stops early, the last line before the prompt counts the rest: `Moves not
  played: 2.` Just before it comes the impossible move's usual reason, or `Your next move, h (hold),
  would spill.` If nothing was played there's no screen. The win that ends the game gets no count.
- A prompt offers `hint` during a race, and `back` when there's a move to take back.
- The end of the input ends the game, with exit code 0. Nothing is saved.

### Advice
- When no moves win by turn 15, `hint` prints `No moves win by turn 15, and hints look no further. A
  later win still counts.` and then the last chance on a second line. After a loss or a dead heat
  it's one line, `Too late.` and the last chance. After a win it says that you've won.
- The line after a winning verdict counts the hints that named a move, even the same one twice, and
  the moves taken back, of which a refill isn't one. It's `Unaided.` if both are 0. Running a room
  again keeps the counts, and the next room starts at 0.
- Only a hint and the last chance make you wait for a search of your moves.

### The observer
- Observations are numbered through the whole sitting. A hint gets none.
- A glass is set each time B stops dead, even by a bump from a standstill, and each time a race
  ends. Glasses have no effect on play.
- "Carpet dry" is about the turn, so it can come straight after "Carpet wet".
- Each going back gets one observation, and the observer likes it less in each room. His numbers run
  on, glasses stay set, and he doesn't make an aside again.
