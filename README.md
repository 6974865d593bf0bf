# The Other Waiter's Glass

Carry a brimming glass across six dining rooms of a closed hotel, racing a tray with nobody under
it. Every change of pace or direction rocks your water now, and his a turn later. Somebody is
taking notes.

    stet build
    tmp/main             # from the beginning
    tmp/main --room 4    # from a later room

## Playing
Type a move, or several on one line, such as `frlf`, to get each turn's observation and then one
screen. A line stops at a verdict, at an impossible move, or before any move but its first that
would spill your glass, and you're told how many moves weren't played. A line has no greatest
length. Any answer comes within 3 seconds, for lines of up to 50 million moves.

You both move at once, 0, 1 or 2 squares by your pace.

| Move | `f` faster | `l` left | `h` hold | `r` right | `s` slower | bumping into something |
|-|-|-|-|-|-|-|
| Ripple | -2 | -1 | 0 | +1 | +2 | +3 instead, and you stop dead |

    your water = last turn's, reversed + his last ripple + your new ripple

Past +3 or -3 it spills, and you lose a turn. The first to get a full glass to the far table `[*]`
wins, so a spill on arrival has to be refilled first. A win opens the next room. You can also type
`hint`, `back`, `help`, `again` or `quit`. Each sum is worked out before you choose.
This is the first room after `f`, `r` and `l`:

    Observation 4. Subject A turned left. Subject B turned right.

    +---------------------------+  Room 1 of 6, Breakfast Room, turn 4
    | .  .  .  .  . [o] .  .  . |  You (A) walking east, 5 turns to go
    | .  .  .  .  . [o] .  .  . |    back [ ~ ~ ~ | . . . ] forward  -3
    | .  . [o][o] . [o] .  . [*]|    his ripple of +1 lands this turn
    | .  . A&B .  .  .  .  . [o]|
    | .  .  . [o][o] .  .  . [o]|  Him (B) walking east, 5 turns to go
    +---------------------------+    back [ . . . | ~ ~ ~ ] forward  +3
                                     your ripple of -1 lands this turn

       move    takes you          swing  his  own   water     to go
    h  hold    1 east                +3   +1    0 = +4 SPILL      6
    f  faster  2 east                +3   +1   -2 = +2            4
    l  left    nowhere, bump         +3   +1   +3 = +7 SPILL      8
    r  right   1 south               +3   +1   +1 = +5 SPILL      9
    s  slower  nowhere, face east    +3   +1   +2 = +6 SPILL      7
    His water, by his move: h SPILL, f SPILL, l -1, r -3, s -2
    Your move? Type h, f, l, r, s, or hint, back, help, again or quit.

## Learning from a lost race
- `back` takes back your last move, and `back 5` returns to turn 5 of this race. Both work after a
  verdict too, unless it ended the game. The observer remembers.
- `hint` names the move that wins soonest, against him as he really plays, if you can still win by
  turn 15. It plays no turn.
- If you can't, it says that no moves win by turn 15, and gives your last chance: the latest turn on
  which some moves would still have won by turn 15. You're also told your last chance after a loss
  or a dead heat, and only then does `hint` say that it's too late.
- A win says how many hints you had in that room, and how many moves you took back.

Hints look no further than turn 15, so they can't tell you whether there's a later win. One still
counts.

## What's proved
These hold for any position and any moves, as long as the program doesn't panic or hang. That it
doesn't is only tested. So are reading what you type, and all that's printed: the screens, the
observations, the verdicts and the advice.
- **Water.** Both waiters start alike and obey the same rules. Each glass follows the sum above, and
  spills just when it's past 3 either way. So each ripple reaches the other glass exactly one turn
  later. Each move's ripple is the one in the table above.
- **Walking.** A move changes your pace by one or turns you a quarter, as its name says, or holds.
  You then go straight ahead by your new pace. Only the far table or a bump stops you short, you
  bump only a table or a wall in your way, and even at a run you never cross one.
- **Forecasts.** The forecast for your move is what happens to you, whichever move he makes, and the
  same goes for his. "To go" is the length in turns of the shortest way, plus any refill that's
  owed. It doesn't allow for spills to come, even those that can't be avoided.
- **Spills.** A spill costs one turn, after which you have a full glass and the pace that you had.
  You're never asked for a move on that turn.
- **No blocking.** Whatever he does, your move takes you where it would in an empty room. If you
  keep to a shortest way, his ripples can at most double the turns that it takes, after any refill
  that you already owe. The same goes for him.
- **Winning.** A waiter wins just when he's at the far table with a full glass, and the other isn't.
  No turn is played once someone has finished. Only a win leads on to the next room. An impossible
  move, or a line that isn't understood, plays no turn.
- **His search.** In room N he looks N turns ahead, from the race as it stood before you chose. He
  picks the move with the largest lead in turns to go, supposing that you do your worst. So he may
  stand and wait, or pass up a certain win. After 30 turns he picks only among moves that bring him
  nearer, though he still looks ahead as if he could wait. In a tie he takes the least to go, then
  the calmest water, counting a spill as level, then the first of h, f, l, r, s.
- **Every race ends,** whatever you do, within 31 turns plus twice the room's longest distance,
  which is the most turns that a shortest way to the far table can take. Turns that you take back
  don't count.
- **A line of moves.** Its moves are played in order. Each leaves the race just as it would on a
  line of its own, and is recorded as a move of its own for `back`. The line stops only at a
  verdict, at an impossible move, or before a move after its first that would spill your glass. No
  move after its first ever spills it.
- **Going back.** The race goes on as if you had never made the moves that you took back. It never
  reaches into an earlier race. If you didn't choose a move on turn N, `back N` changes nothing.
- **Advice.** The search finds a hint just when some moves win by turn 15, against him as he really
  plays. No moves win sooner than the turn that it names, ties go to the first of h, f, l, r, s, and
  following hints wins on that turn. The last chance is the latest of your choices from which some
  moves win by turn 15. Asking for a hint never changes the race. The advice that's chosen
  for `hint` says `Too late` just after a loss or a dead heat, and `No moves win by turn 15` just
  when your race goes on and none do. That it's then printed, and names the move and the turns that
  the search finds for your race, is only tested.

## What's only tested
- For each of the six rooms: the map and the blocked squares match its plan, the doors are equally
  far, and no open square is cut off. No distance is over 13, so no race is over 57 turns. There's a
  way to win it by turn 15, and hurrying isn't one.
- The screen. Tests put the waiters anywhere in any room, refilling or not, and read it back as a
  player would: the map, the glasses, the ripples on their way, every column of every row, and his
  water by his move. They compare that with what then happens, and do the same through drawn games.
- In each of rooms 3 to 6 there's a race in which he stops dead when he could have walked on.
- The commands, and the numbers in the printed rules. The verdicts and the observations are compared
  with what happened, in close finishes and for every kind of move.
- That no other answer says "too late" during a race, and that races which go past turn 15 can be
  won, in rooms 4 and 6.
- What a line of moves prints. Its observations, its screen and its count of moves not played are
  compared with a game in which the same letters are typed one to a line.
- The counts after a win.
- The dead stop that a spill refers you to. It's compared with the rule, and with a game in which
  you made only the moves that stand.
- Speed. The slowest advice that was found, in rooms 5 and 6, has to come within 3 seconds. So does
  the answer to a line of 50 million moves, and to one that loses a whole race in room 6. Run these
  by `stet test --thorough --scripts`, since without `--thorough` the scripts get a slower build.

## What's checked as it runs
The program panics if a plan isn't a rectangle with two doors and a far table, if a waiter is
somewhere that's cut off from the far table, or if a lost race had no last chance. The tests show
that none of these happens in the six rooms.

## The code
The rules are in src/water.stet, walking.stet and race.stet, and his search is in rival.stet.
full_search.stet says what that search should find, and reading.tests reads a screen back.
coach.stet finds hints and last chances, and winning.stet says what it should find.
rooms.stet has the layouts, and remarks.stet has the observer's state of mind, which is a spoiler.
