# Reviews

## 2027-01-07, at 6318163
No bug found.

What I tried, on the program from `stet build`:
- The ticket's cases, with a line of 100 million h's for case 7. Also odd lines: tabs, CR LF, a NUL,
  wide letters, no last line feed, `back` with 0, a sign or 23 digits, bad options, a closed input,
  and the game's output as its input.
- 813 races across the six rooms, against a separate model of the rules, his search and the advice.
  The turn, both "to go"s, the verdict, the hint and the last chance all agreed. Typed as lines of
  moves, they gave the same observations and last screen, and the right counts of moves not played.
- Dead heats in rooms 1 to 4, a win on turn 16, and a race of 42 turns, which outlasts his patience.
- 200 random sittings of moves, `back`, `hint`, `again` and Enter. None panicked, skipped an
  observation's number or printed past 80 columns.
- Speed. The model went through every position that can be reached in rooms 1 to 5, and in room 6
  those near enough to finish by turn 15, to find the advice that takes the most search. That's
  `hint` in room 6 after `hfrlhrhhlfrl`, typed one to a line, and the whole run took 1.7 s.

For the owner to decide. The first three are known and look deliberate.
1. **An opening with a planned spill can't be typed on one line.** In room 6 `frlfslrfhrsf` wins when
   typed one to a line. As one line it stops after two moves, with `Your next move, l (left), would
   spill.` and `Moves not played: 10.` The tests' winning lines for rooms 3 and 4 stop too. This is
   NOTES.md's first open question.
2. **"Too late" can be said of a race that can still be won.** In room 4, type `frrlhlfrslhhfhl` one
   to a line. Before each of the last four moves, `hint` says `Too late.` and offers `back 12`, yet
   they win on turn 16. The message does say "by turn 15", but a player may give up a winning race.
3. **A long enough line takes over 3 seconds.** 500 million h's took 1.7 s here, and 1,200 million
   took 4.0 s. No player would type that. This is NOTES.md's second open question.
4. **In a tie, he counts a spill as the calmest water.** In room 1, after `lhf`, the screen offers
   him `h -3` and `f SPILL`, which give the same lead and the same turns to go. He takes `f`, and
   spills. README.md said only "the calmest water". It's fair if he's thinking of the fresh glass.

## 2027-01-07, at 74e7b8b
No bug found. The code is the same as in the review above, so I looked where that one didn't.

What I tried, on the program from `stet build`:
- 300 whole sittings (37,507 lines) over live pipes, waiting for each prompt. They mixed moves,
  lines of moves, `back`, `back N`, `hint`, `help`, `again` and Enter, and some went through all six
  rooms. A separate model predicted each observation's deeds, blame, glasses and "See observation",
  the sums and "to go" in each row, his water, the advice, the prompts and the counts after a win.
  All agreed.
- 150 sittings of single moves and commands, on this build and on the one from before lines of moves
  (39276be). After the printed rules, the output was the same to the byte.
- A terminal: Ctrl-C at a prompt and in a search, Ctrl-D with and without a half-typed line,
  erasing, an arrow key, and being stopped and resumed. Also a non-blocking input, a folder as the
  input, and a full disk as the output. The last two end the game with a one-line reason.
- Going back to each choice of a 42-turn race in room 5, on both sides of his 30 turns of patience.
  The same moves always led to the same verdict.
- The model walked every position that can be reached, now in room 6 too (17.5 million). The longest
  races, by room, are 14, 18, 22, 25, 42 and 51 turns, within README.md's 57. He never passes up a
  move that would finish on that turn. The loss that takes the most search is `hfrlhrhhlhrsfrfhh`
  in room 6, typed one to a line, and the whole run took 1.0 s.

For the owner to decide. Both follow NOTES.md, and the four points above still stand.
1. **Room 6 can be won by waiting him out, while `hint` says "Too late" throughout.** Type `l`, then
   `h` 29 times, then `rrflsffslrhfsrfh`, all one to a line. He stands at his door for as long as
   you do, until his patience runs out, and you win on turn 48, which ends the game. Before each of
   the 45 moves after the `l`, `hint` says `Too late.` and offers `back 1`. So point 2 above is more
   than a miss by one turn. Room 4 can be won as late as turn 20, by `frrlhlfrslfsfslsf`. The other
   four rooms have no win after turn 15.
2. **Going back can make the observer forget a dead stop that still stands.** In room 5, type
   `fllllh` one to a line. The spill on turn 6 ends `See observation 6.`, for B's stop on turn 5.
   Type `flllll`, `back` and `h` instead, and the same spill refers you to nothing. B had stopped on
   turn 6 too, and only that stop was taken back. NOTES.md allows this, if "B's last dead stop"
   includes those taken back. It has no effect on the race.
