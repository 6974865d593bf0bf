# Reviews

## 2027-01-07, at 6318163
No bug found.

What I tried, on the program from `stet build`:
- The ticket's cases, with a line of 100 million h's for case 7. Also odd lines: tabs, CR LF, a NUL,
  wide letters, no last line feed, `back` with 0, a sign or 23 digits, bad options, a closed input,
  and the game's output as its input.
- 813 races across the six rooms, against a separate model of the rules, his search and the advice.
  The turn, both "to go"s, the verdict, the hint and the last chance all agreed. Typed as lines of
  moves, they gave the same observations and last screen, and the right counts of moves not played.
- Dead heats in rooms 1 to 4, a win on turn 16, and a race of 42 turns, which outlasts his patience.
- 200 random sittings of moves, `back`, `hint`, `again` and Enter. None panicked, skipped an
  observation's number or printed past 80 columns.
- Speed. The model went through every position that can be reached in rooms 1 to 5, and in room 6
  those near enough to finish by turn 15, to find the advice that takes the most search. That's
  `hint` in room 6 after `hfrlhrhhlfrl`, typed one to a line, and the whole run took 1.7 s.

For the owner to decide. The first three are known and look deliberate.
1. **An opening with a planned spill can't be typed on one line.** In room 6 `frlfslrfhrsf` wins when
   typed one to a line. As one line it stops after two moves, with `Your next move, l (left), would
   spill.` and `Moves not played: 10.` The tests' winning lines for rooms 3 and 4 stop too. This is
   NOTES.md's first open question.
2. **"Too late" can be said of a race that can still be won.** In room 4, type `frrlhlfrslhhfhl` one
   to a line. Before each of the last four moves, `hint` says `Too late.` and offers `back 12`, yet
   they win on turn 16. The message does say "by turn 15", but a player may give up a winning race.
3. **A long enough line takes over 3 seconds.** 500 million h's took 1.7 s here, and 1,200 million
   took 4.0 s. No player would type that. This is NOTES.md's second open question.
4. **In a tie, he counts a spill as the calmest water.** In room 1, after `lhf`, the screen offers
   him `h -3` and `f SPILL`, which give the same lead and the same turns to go. He takes `f`, and
   spills. README.md said only "the calmest water". It's fair if he's thinking of the fresh glass.
