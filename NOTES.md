# Notes

## Open questions
None.

## Rules that must always hold
1. His glass and mine obey the same arithmetic.
2. Any change of pace or direction rocks my water, and the same ripple reaches the other glass
   exactly one turn later.
3. What I'm shown before I choose is what happens, whatever he does. No spill is a surprise.
4. A spill costs me one turn, and never more.
5. Neither of us can keep the other from the far table.
6. The first to stand at the far table with a full glass wins.
7. Every room can be won, though he looks ahead and never sees my choice.
8. Every race ends, whatever I do. Turns that I take back are no part of it.
9. A move takes me straight ahead by my pace, and never through a table or a wall.
10. After going back, the race goes on exactly as if I had never made the moves that I took back.
11. Advice is never wrong. Following hints wins on the turn named, no moves win sooner, and when I'm
    told that no moves win by turn 15, none do. I'm never told that it's too late while the race is
    still going on.
12. Asking for a hint never changes the race.
13. The moves that a line plays do just what they'd have done typed one to a line, with the same
    observations.
14. Any answer comes within 3 seconds, for lines of up to 50 million moves.
15. Whatever I've taken back, a spill refers me to the same dead stop, or to none, as if I had only
    ever made the moves that stand.

## Other rules
- Finishing on the same turn is a dead heat. Nobody wins, and the room is run again.
- The waiters pass through each other. Ripples are the only way to delay the other.
- A ripple that arrives while you refill lands in the fresh glass. It's never enough to spill it.
- The turn on which you refill passes without a question, since there's nothing to choose.
- You stop on reaching the far table, with no bump.
- `faster` at a run, `slower` at a standstill and a line that isn't understood cost no turn. Each
  gets one line saying so. A blank line in a race, or a move or a line of moves after its verdict,
  gets just the prompt.
- A line of two or more of h, f, l, r and s, in either case, plays those moves in order. Only spaces
  may come between them, though whitespace at the ends is ignored, as on any line. Each turn gets
  its observation, and then there's one screen. Each letter is a move of its own, and a refill uses
  none.
- A line has no greatest length, but one of over 50 million moves may take more than 3 seconds.
- A line of moves stops at a verdict, at an impossible move, or before any letter but the first that
  would spill your glass. The moves played stand, and the last line before the prompt counts the
  rest: `Moves not played: 2.` Just before it comes the impossible move's usual reason, or `Your
  next move, h (hold), would spill.` If nothing was played there's no screen. The win that ends the
  game gets no count. His spills don't stop a line.
- He looks one turn ahead in room 1, and one more in each room after it. The same moves from you
  always get the same moves from him.
- He may stand and wait for up to 30 turns of a race. After that he makes only moves that bring him
  nearer, even if that costs him the race. Going back gives him those turns again.
- Observations are numbered through the whole sitting. A glass is set each time he stops dead, even
  by a bump from a standstill, and each time a race ends. That has no effect on play.
- "Carpet dry" is about the turn, so it can come straight after "Carpet wet".
- Each going back gets one observation, and the observer likes it less in each room. His numbers run
  on, glasses stay set, and he doesn't make an aside again.
- A spill of yours refers you to the observation of B's last dead stop before that turn, in this
  race as it now stands, if that was within four turns and no spill that stands has referred to it.
  A stop or a spill that you took back counts for nothing here.
- `back` and `back N` work after a verdict, except the win that ends the game. They never reach into
  an earlier race. With nothing to take back, or an N that isn't the digits of a turn on which you
  chose a move, one line says why and nothing changes.
- Of the moves that win equally soon, a hint names the first of h, f, l, r, s. It makes no
  observation. When no moves win by turn 15, it prints `No moves win by turn 15, and hints look no
  further. A later win still counts.` and then the last chance on a second line, whether or not a
  later win exists. After a loss or a dead heat it's one line, `Too late.` and the last chance.
  After a win it says that you've won.
- The line after a winning verdict counts the hints that named a move, even the same one twice, and
  the moves taken back, of which a refill isn't one. It's `Unaided.` if both are 0. Running a room
  again keeps the counts, and the next room starts at 0.
- A prompt offers `hint` during a race, and `back` when there's a move to take back.
- Only a hint and the last chance need a search of your moves, so starting up and moves that don't
  end the race never wait for one.
- The end of the input ends the game, with exit code 0. Nothing is saved.
