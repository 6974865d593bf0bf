#!/bin/sh
# Wins room 6 of the built program, $PROGRAM, by waiting him out, and asks for a hint before each
# move after the first. That's too many searches for a test's build.
set -e

awk 'BEGIN {
  print "l"
  for (i = 0; i < 29; i++) print "hint\nh"
  moves = split("r r f l s f f s l r h f s r f h", move)
  for (i = 1; i <= moves; i++) print "hint\n" move[i]
}' | "$PROGRAM" --room 6 > won

grep -x -A 2 'No moves win by turn 15, and hints look no further\. A later win still counts\.' won > advice
test "$(grep -cx 'Your last chance to win by turn 15 was turn 1: type back 1\.' advice)" = 45
test "$(grep -c '^Your move? ' advice)" = 45
test "$(grep -ci 'too late' won)" = 0
grep -A 1 'in 48 turns\. You win\.$' won | grep -qx 'Unaided\.'
