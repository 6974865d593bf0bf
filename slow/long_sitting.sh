#!/bin/sh
# Runs test/lost_races.sh at 20 times its size, which takes minutes. $PROGRAM is the built program.
# This adds only length: the game has to last for hundreds of races in one sitting, as the observer
# counts thousands of observations and hundreds of glasses. No other test gets that far.
exec "$(dirname "$0")/../test/lost_races.sh" 2000
