# Notes

## Open questions
The brief leaves these open. Each has the answer that the game uses today.
- **Who moves first?** Nobody. Both waiters choose at once, and he doesn't see your choice.
- **What if both arrive on the same turn?** It's a dead heat. Nobody wins, and the room is run again.
- **Does "neither can completely block the other" allow a partial block?** Here there's none on the
  floor: they pass through each other. Ripples are the only way to delay the other waiter.
- **Does a spill also cost your pace?** No. It costs one turn, and then you go on as you were.

## Rules that must always hold
1. His glass and mine obey the same arithmetic.
2. Any change of pace or direction rocks my water, and the same ripple reaches the other glass
   exactly one turn later.
3. What I'm shown before I choose is what happens, whatever he does. No spill is a surprise.
4. A spill costs me one turn, and never more.
5. Neither of us can keep the other from the far table.
6. The first to stand at the far table with a full glass wins.
7. Every room can be won, though he looks ahead and never sees my choice.
