# The Other Waiter's Glass

Carry a brimming glass across six dining rooms of a closed hotel, racing a tray with nobody under
it. Every change of pace or direction rocks your water now, and his a turn later. Somebody is
taking notes.

    stet build
    tmp/main             # from the beginning
    tmp/main --room 4    # from a later room

## Playing
Type one move on each line. You both move at once, 0, 1 or 2 squares by your pace.

| Move | `f` faster | `l` left | `h` hold | `r` right | `s` slower | bumping into something |
|-|-|-|-|-|-|-|
| Ripple | -2 | -1 | 0 | +1 | +2 | +3 instead, and you stop dead |

    your water = last turn's, reversed + his last ripple + your new ripple

Past +3 or -3 it spills, and you lose a turn. The first to the far table `[*]` wins, and a win opens
the next room. You can also type `help`, `again` or `quit`. Each sum is worked out before you choose.
This is the first room after `f`, `r` and `l`:

    Observation 4. Subject A turned left. Subject B turned right.

    +---------------------------+  Room 1 of 6, Breakfast Room, turn 4
    | .  .  .  .  . [o] .  .  . |  You (A) walking east, 5 turns to go
    | .  .  .  .  . [o] .  .  . |    back [ ~ ~ ~ | . . . ] forward  -3
    | .  . [o][o] . [o] .  . [*]|    his ripple of +1 lands this turn
    | .  . A&B .  .  .  .  . [o]|
    | .  .  . [o][o] .  .  . [o]|  Him (B) walking east, 5 turns to go
    +---------------------------+    back [ . . . | ~ ~ ~ ] forward  +3
                                     your ripple of -1 lands this turn

       move    takes you          swing  his  own   water     to go
    h  hold    1 east                +3   +1    0 = +4 SPILL      6
    f  faster  2 east                +3   +1   -2 = +2            4
    l  left    nowhere, bump         +3   +1   +3 = +7 SPILL      8
    r  right   1 south               +3   +1   +1 = +5 SPILL      9
    s  slower  nowhere, face east    +3   +1   +2 = +6 SPILL      7
    His water, by his move: h SPILL, f SPILL, l -1, r -3, s -2
    Your move? Type h, f, l, r, s, or help, again or quit.

## What's proved
- Both waiters obey the same rules, and each glass follows the sum above, spilling just when it's
  past 3 either way. So each ripple reaches the other glass exactly one turn later.
- A move makes a ripple if it changes your pace or direction or bumps something, and not otherwise.
  No move ends on a square that the floor calls blocked.
- The forecast for your move is what happens to you, whichever move he makes.
- A spill costs one turn, after which you have a full glass and the pace that you had.
- Whatever he does, you can make your move on this turn or the next, and it takes you where it would
  in an empty room. The same goes for him.
- A waiter is named the winner just when he's at the far table with a full glass, and the other isn't.

## What's only tested
- The size of each move's ripple, where each move takes you, and which squares are blocked.
- That the screen prints the forecast faithfully, and that a race stops once someone has finished.
- That the far table can be reached from every square, and that every room can be won.
- That his search agrees with a plain one up to three turns ahead, that he finishes if you dawdle,
  and that in rooms 3 to 6 there's a race in which he stops dead when he could have walked on.
- The commands and the observations.

## The code
The rules are in src/water.stet, walking.stet and race.stet, and his search is in rival.stet.
rooms.stet has the layouts, and remarks.stet has the observer's state of mind, which is a spoiler.
