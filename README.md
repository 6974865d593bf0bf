# The Other Waiter's Glass

This is a game for one player in a terminal. You carry a brimming glass across six dining rooms of a
closed hotel, racing a tray with nobody under it. Every change of pace or direction rocks your water
now, and his a turn later. Nothing is left to chance, so each room is a puzzle in timing your
lurches to calm your own glass and upset his. Somebody is taking notes.

## Building and starting it
The game is written in Stet. Run these commands from the top of the project:

    stet build           # writes the game to tmp/main
    tmp/main             # starts in the first room, and prints the rules
    tmp/main --room 4    # starts in a later room

The game reads and prints whole lines, so you can also pipe moves into it. This command plays `f`,
`r` and `l` in the first room, and shows the last answer:

    $ printf 'f\nr\nl\n' | tmp/main | tail -n 19
    Observation 4. Subject A turned left. Subject B turned right.

    +---------------------------+  Room 1 of 6, Breakfast Room, turn 4
    | .  .  .  .  . [o] .  .  . |  You (A) walking east, 5 turns to go
    | .  .  .  .  . [o] .  .  . |    back [ ~ ~ ~ | . . . ] forward  -3
    | .  . [o][o] . [o] .  . [*]|    his ripple of +1 lands this turn
    | .  . A&B .  .  .  .  . [o]|
    | .  .  . [o][o] .  .  . [o]|  Him (B) walking east, 5 turns to go
    +---------------------------+    back [ . . . | ~ ~ ~ ] forward  +3
                                     your ripple of -1 lands this turn

       move    takes you          swing  his  own   water     to go
    h  hold    1 east                +3   +1    0 = +4 SPILL      6
    f  faster  2 east                +3   +1   -2 = +2            4
    l  left    nowhere, bump         +3   +1   +3 = +7 SPILL      8
    r  right   1 south               +3   +1   +1 = +5 SPILL      9
    s  slower  nowhere, face east    +3   +1   +2 = +6 SPILL      7
    His water, by his move: h SPILL, f SPILL, l -1, r -3, s -2
    Your move? Type h, f, l, r, s, or hint, back, help, again or quit.

## Playing
You are A, and the other waiter is B. The first to get a full glass to the far table `[*]` wins, and
a win opens the next room. If you both finish on the same turn, it's a dead heat, and nobody wins.
After a loss or a dead heat you run the room again. The waiters pass through each other, but not
through a table `[o]` or a wall. The same moves from you always get the same moves from him.

On each turn you type a move, by its letter or its name. You then both go at once, 0, 1 or 2 squares
by your pace. Each move makes a ripple:

| Move | `f` faster | `l` left | `h` hold | `r` right | `s` slower | bumping into something |
|-|-|-|-|-|-|-|
| Ripple | -2 | -1 | 0 | +1 | +2 | +3 instead, and you stop dead |

    your water = last turn's, reversed + his last ripple + your new ripple

Past +3 or -3 the water spills, and you lose a turn refilling the glass. A spill on arrival has to
be refilled before you can win. The screen works out the sum for each move before you choose, so in
the example above you can see that only `f` keeps your water in.

You can type several moves on one line, such as `frlf`, to get each turn's observation and then one
screen. The line stops at a verdict, at an impossible move, or before any move but its first that
would spill your glass, and you're told how many moves weren't played.

You can also type these commands:
- `back` takes back your last move, and `back 5` returns to turn 5 of this race. Both work after a
  verdict too, unless it ended the game.
- `hint` names the move that wins soonest, against him as he really plays. It plays no turn.
- `again` starts the room afresh, `help` or `?` prints the rules, and `quit` or `q` ends the game.

Hints look no further than turn 15, though a later win still counts. If no moves win by then, `hint`
says so and gives your last chance, which is the latest turn on which some moves would still have
won by turn 15. You're also told your last chance after a loss or a dead heat. A win says how many
hints you had in that room, and how many moves you took back.

## What's proved
`stet prove --thorough` proves the rules below for any position and any moves, as long as the
program doesn't panic or hang. The proofs are about the race. Reading what you type, and printing
the answer, are only tested.

**Water.** Both waiters start alike and obey the same rules. Each move makes the ripple in the table
above. Each glass follows the sum above, so a ripple reaches the other glass exactly one turn later,
and a glass spills just when it's past 3 either way.

**Spills.** A spill costs one turn, after which you have a full glass and the pace that you had.
You're never asked for a move on that turn.

**Walking.** A move changes your pace by one, turns you a quarter or holds, as its name says. You
then go straight ahead by your new pace, and only the far table or a bump stops you short. You bump
only a table or a wall that's in your way, and even at a run you never cross one.

**Forecasts.** The forecast for your move is what happens to you, whichever move he makes, and the
same goes for his. "To go" is the length in turns of the shortest way, plus any refill that's owed.
It doesn't allow for spills to come, even those that can't be avoided.

**No blocking.** Whatever he does, your move takes you where it would in an empty room. If you keep
to a shortest way, his ripples can at most double the turns that it takes, after any refill that you
already owe. The same goes for him.

**Winning.** A waiter wins just when he's at the far table with a full glass, and the other isn't.
No turn is played once someone has finished, and only a win leads on to the next room. An impossible
move, or a line that isn't understood, plays no turn.

**How he plays.** In room N he looks N turns ahead, from the race as it stood before you chose. He
picks the move with the largest lead in turns to go, supposing that you do your worst. So he may
stand and wait, or pass up a certain win. After 30 turns he picks only among moves that bring him
nearer, though he still looks ahead as if he could wait. In a tie he takes the least to go, then the
calmest water, counting a spill as level, and then the first of h, f, l, r, s.

**Every race ends.** Whatever you do, it takes at most 31 turns plus twice the room's longest
distance, which is the most turns that a shortest way to the far table can take. Turns that you take
back don't count.

**A line of moves.** Its moves are played in order. Each leaves the race just as it would on a line
of its own, and is recorded as a move of its own for `back`. The line stops only for the three
reasons above, and no move after its first ever spills your glass.

**Going back.** The race goes on as if you had never made the moves that you took back. Going back
never reaches into an earlier race. If you didn't choose a move on turn N, `back N` leaves the race
as it is.

**Hints.** The search finds a hint just when some moves win by turn 15. Following its hints wins on
the turn that they name, and no moves win sooner. Of moves that win equally soon, it takes the first
of h, f, l, r, s. Asking for a hint never changes the race.

**When there's no hint.** The advice says `No moves win by turn 15` just when the race is still
going on and no moves do. It says `Too late` just when you have lost or run a dead heat. The search
for your last chance finds the latest of your choices from which some moves win by turn 15.

## What's only tested
`stet test --thorough --scripts` runs all of these tests. The scripts that time the game need
`--thorough`, since without it they get a slower build.

**The rooms.** In each of the six, the map and the blocked squares match the plan, the doors are
equally far, and no open square is cut off. No distance is over 13, so no race is over 57 turns.
Each room can be won by turn 15, but not by just hurrying. In each of rooms 3 to 6 there's a race in
which he stops dead when he could have walked on, and rooms 4 and 6 can also be won after turn 15.

**The screen.** Tests put the waiters anywhere in any room, read the screen back as a player would,
and compare it with what then happens. They do the same through randomly drawn games.

**What you type.** Tests try each command, and compare the answer to a line of moves with a game in
which the same letters are typed one to a line.

**What you're told.** Tests check the numbers in the printed rules, the verdicts of close finishes
and the counts after a win. They check that the printed advice names the move and the turns that the
search finds, and that no answer says "too late" during a race.

**The observations.** Tests compare them with what happened, for every kind of move. The dead stop
that a spill refers you to is compared with its rule in NOTES.md, and with a game in which nothing
was taken back.

**Speed.** An answer should come within 3 seconds, for lines of up to 50 million moves. Scripts time
a line of that length, a line that loses a whole race in room 6, and the slowest advice that has
been found.

**Panics and hangs.** That there are none is only tested. As it runs, the program checks that each
plan is a rectangle with two doors and a far table, that no waiter is cut off from the far table,
and that a lost race had a last chance. It panics if one of those fails, and the tests show that
none does in the six rooms.

## The code
These modules are in src/. Only main.stet reads or prints anything.

| File | What it holds |
|-|-|
| main.stet | It reads the options and the player's lines, and prints the answers. |
| session.stet | It carries out each command, and lays out its answer. |
| command.stet | It works out what a typed line asks for. |
| wording.stet | It words the printed rules, prompts, refusals, verdicts and advice. |
| board.stet | It draws the room, the glasses and the forecasts. |
| observer.stet, remarks.stet | They write the observations. The remarks are a spoiler. |
| trial.stet | It keeps the record of one race, plays lines of moves and goes back. |
| position.stet | A position is a race and the number of turns that have been played. |
| race.stet, walking.stet, water.stet | They have the rules of one turn. |
| rooms.stet, floor.stet, course.stet | They have the six plans and their distances. |
| rival.stet | It searches for his move. |
| coach.stet | It searches for hints and last chances. |

Three more files say what the code should do, in terms that its claims use: playing.stet for
trial.stet, full_search.stet for rival.stet, and winning.stet for coach.stet. They never run, and
they repeat the code on purpose, so that one slip can't change both.

The tests of x.stet are in x.tests, or at its own end. Whole games are played in session.tests,
whose `Game` types the lines, and in advice.tests, going_back.tests, lines.tests, observations.tests
and verdicts.tests. Helpers that set up races are in racing.tests, and those that read the output
back are in reading.tests.

The scripts in test/ try the built game, and test/winning_lines.txt has a win for each room. One
more script takes minutes, so run it by hand, as `PROGRAM=tmp/main slow/long_sitting.sh`.

NOTES.md lists the rules that must always hold, and the smaller ones that this page leaves out.
