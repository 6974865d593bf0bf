#!/bin/sh
# Plays the built program, $PROGRAM. It runs in an empty folder.
set -e

# Wins all six rooms, typing a letter on each line and Enter between rooms.
while read -r moves; do
  echo "$moves" | fold -w 1
  echo
done < "$(dirname "$0")/winning_lines.txt" | "$PROGRAM" > won
test "$(grep -c 'You win\.$' won)" = 6
grep -q 'In a different hand' won
test -z "$(awk 'length > 80' won)"

# A line of 10 MB that isn't UTF-8 is just not a move.
{ head -c 10000000 /dev/zero | tr '\0' '\377'; printf '\nf\n'; } | "$PROGRAM" > long
grep -q 'turn 2$' long
