#!/bin/sh
# Loses hundreds of races in the room where he searches furthest. PROGRAM is the built program.
set -e

printed=$(awk 'BEGIN { for (i = 0; i < 2000; i++) print "l\nr\n" }' | "$PROGRAM" --room 6)
test "$(echo "$printed" | grep -c 'You lose\.$')" -ge 200
test "$(echo "$printed" | grep -c 'You win\.$')" = 0
