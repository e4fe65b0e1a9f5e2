#!/bin/sh
# Checks how soon the built program, $PROGRAM, answers under a limit.
set -e

# Of the first 100,000 cities, 270 has its limit widened the most, to 22%. The whole run has to fit
# in the two seconds that any one answer may take.
for limit in 10 50; do
  printf 'hint\ndone\n\n' |
    timeout 2 "$PROGRAM" --seed 270 --limit $limit --level hard --first draw > "out$limit"
  grep -q '^SECOND ELECTION' "out$limit"
done
grep -q 'households (within 22%)' out10
