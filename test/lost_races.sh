#!/bin/sh
# Loses race after race in the built program, $PROGRAM, by turning on the spot in the room where he
# searches furthest. It types l, r and Enter as many times as its argument says, or else 100.
set -e

rounds=${1:-100}
printed=$(awk -v rounds="$rounds" 'BEGIN { for (i = 0; i < rounds; i++) print "l\nr\n" }' |
  "$PROGRAM" --room 6)
test "$(echo "$printed" | grep -c 'You lose\.$')" -ge $((rounds / 10))
test "$(echo "$printed" | grep -c 'You win\.$')" = 0
