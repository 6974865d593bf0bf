#!/bin/sh
# Runs the built program, $PROGRAM.
set -e

"$PROGRAM" < /dev/null | grep -qi "the other waiter's glass"
