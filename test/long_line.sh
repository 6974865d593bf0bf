#!/bin/sh
# Types long lines of moves at the built program, $PROGRAM. Each has 3 seconds of processor time.
set -e

# Takes a room, the moves that begin the line, and how many h's follow them.
play() {
  { printf %s "$2"; head -c "$3" /dev/zero | tr '\0' h; echo; } |
    (ulimit -t 3; "$PROGRAM" --room "$1")
}

play 1 '' 100000 | grep -qx 'Moves not played: 99992\.'
play 1 '' 50000000 | grep -qx 'Moves not played: 49999992\.'

# One answer holds a whole race where he searches furthest, and advice.sh's slowest last chance.
play 6 hfrlhrhhlhflhlhh 100000 > lost
grep -q '^Your last chance to win by turn 15 was turn 1:' lost
grep -qx 'Moves not played: 100000\.' lost
