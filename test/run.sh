#!/bin/sh
# Runs the built program, $PROGRAM, in an empty folder.
set -e

"$PROGRAM" --help | grep -q usage

printf 'done\n' | "$PROGRAM" --seed 1 --first draw > out
grep -q 'Wasted votes' out
