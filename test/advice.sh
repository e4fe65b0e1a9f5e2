#!/bin/sh
# Checks how soon the built program, $PROGRAM, gives the advice that weighs the most choices. Each
# whole run has to fit in the two seconds that any one answer may take.
set -e

# Of the first 2,000 cities, 1807 took the longest to play out every pairing on every night.
printf 'done\n\nhint\n' | timeout 2 "$PROGRAM" --seed 1807 --level easy --first draw > out
grep -q '^Try [A-L][A-L]\.$' out

# A search for drafts whose nearest maps tie most often found this one, which has 2,866 of them.
timeout 2 "$PROGRAM" --seed 10132 --limit 15 --inherit > out <<END
AB CI DE FK GH JL
done

map BBEEDD BBEEDD AAHHHH FFGGGG IJCCLK IJCCLK
hint
END
grep -q '^That moves 11 blocks' out
