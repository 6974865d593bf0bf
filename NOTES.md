# Notes

## Open questions
The brief leaves these open. Each has the answer that the game uses today.
- **Who moves first?** Nobody. Both waiters choose at once, and he doesn't see your choice.
- **Does arriving with a spilled glass count as first to the far table?** No, you have to refill
  first. So you can get there a turn before him and only draw. If it counted, the last move of a
  race could ignore the water, and the rooms would need trying again.
- **What if both finish on the same turn?** It's a dead heat. Nobody wins, and the room is run again.
- **Does "neither can completely block the other" allow a partial block?** Here there's none on the
  floor: they pass through each other. Ripples are the only way to delay the other waiter.
- **Does a spill also cost your pace?** No. It costs one turn, and then you go on as you were.
- **May he wait for you to move first?** Yes, for up to 30 turns, if he reckons that setting off would
  cost him some of his lead. In room 6, type `l` and then only `h`: he stands at his door until turn
  31. After that he must hurry, even if it costs him a race that he could have won. He could instead
  give up waiting as soon as a position repeats, which would change how the later rooms play.
- **Is "Carpet dry" about the turn or the whole race?** The turn, so it can come straight after
  "Carpet wet". It could instead be left out once anyone has spilled in that race.

## Rules that must always hold
1. His glass and mine obey the same arithmetic.
2. Any change of pace or direction rocks my water, and the same ripple reaches the other glass
   exactly one turn later.
3. What I'm shown before I choose is what happens, whatever he does. No spill is a surprise.
4. A spill costs me one turn, and never more.
5. Neither of us can keep the other from the far table.
6. The first to stand at the far table with a full glass wins.
7. Every room can be won, though he looks ahead and never sees my choice.
8. Every race ends, whatever I do.
9. A move takes me straight ahead by my pace, and never through a table or a wall.

## Other rules
- A ripple that arrives while you refill lands in the fresh glass. It's never enough to spill it.
- The turn on which you refill passes without a question, since there's nothing to choose.
- You stop on reaching the far table, with no bump.
- `faster` at a run, `slower` at a standstill and a line that isn't understood cost no turn.
- He looks one turn ahead in room 1, and one more in each room after it. The same moves from you
  always get the same moves from him.
- After 30 turns of one race he makes only moves that bring him nearer, so every race ends.
- Observations are numbered through the whole sitting. A glass is set each time he stops dead, even
  by a bump from a standstill, and each time a race ends. That has no effect on play.
- The end of the input ends the game, with exit code 0. Nothing is saved.
