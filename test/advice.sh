#!/bin/sh
# Asks the built program, $PROGRAM, for its slowest advice. Each run has 3 seconds of processor time.
set -e

# Takes a room, a line of moves, and one more line to type.
play() {
  { echo "$2" | fold -w 1; echo "$3"; } | (ulimit -t 3; "$PROGRAM" --room "$1")
}

play 6 '' hint | grep -q '^Hint: f (faster) can win on turn 15\.$'

# These were the slowest of all the ways to play the two rooms where he searches furthest.
play 5 lfhrhlr hint | grep -A 1 '^No moves win by turn 15,' |
  grep -q '^Your last chance to win by turn 15 was turn [0-9]*:'
play 6 hfrlhrhhlhf hint | grep -A 1 '^No moves win by turn 15,' |
  grep -q '^Your last chance to win by turn 15 was turn 1:'
play 6 hfrlhrhhlhfhhhhhhhhhhhhhhhhhhhh quit | grep -q '^Your last chance to win by turn 15 was turn 1:'
