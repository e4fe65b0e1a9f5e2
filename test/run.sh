#!/bin/sh
# Runs the built program, $PROGRAM, in an empty folder.
set -e

"$PROGRAM" --help | grep -q usage

# A whole duel at the hardest level. Each run replays the lines so far, and asks for a hint about
# the next pair.
printf 'map AAABBB CCCDDD EEEFFF GGGHHH IIIJJJ KKKLLL\ndone\n\n' > lines
play() { "$PROGRAM" --seed 1 --level hard --first draw; }
for _ in 1 2 3 4 5 6; do
  pair=$( (cat lines; echo hint) | play | sed -n 's/^Try \(..\)\.$/\1/p')
  echo "$pair" >> lines
done
echo done >> lines
play < lines > out
grep -q '^No pairing had better odds than yours' out
grep -q '^The Wrens win the duel' out

# A very long line, and a very long turn.
(head -c 10000000 /dev/zero | tr '\0' x; echo) | play | grep -c "isn't a command" | grep -qx 1
awk 'BEGIN { for (i = 0; i < 10000; i++) print "A f6\nL f6" }' | play | tail -n 2 | grep -q 'left the duel'
