#!/bin/sh
# Checks how soon the built program, $PROGRAM, mends an inherited map. Each whole run has to fit in
# the two seconds that any one answer may take.
set -e

# Of the first 1,000 cities, 343 took the longest to mend at 10%. City 270 has its limit widened
# the most.
for seed in 343 270; do
  play() { timeout 2 "$PROGRAM" --seed $seed --limit 10 --level hard --inherit "$@"; }
  printf 'done\n\n' | play --first draw > out
  grep -q 'so they mended it first' out

  # Each run replays the lines so far, and asks for a hint about the next.
  : > lines
  follow_hint() {
    advice=$( (cat lines; echo hint) | play | sed -n 's/^Try \(.*\)\.$/\1/p' | tail -n 1)
    echo "$advice" >> lines
  }
  for _ in 1 2 3 4 5 6; do follow_hint; done

  # The inherited map may still be in range, so after one hint, replace it with one that isn't.
  printf 'done\n\nhint\nmap ABBCCD AEEFCD GGEFHD IGEJHH IIIJJH KKKLLL\n' >> lines
  follow_hint
  tail -n 1 lines | grep -q '^map '
  echo done >> lines
  play < lines > out
  grep -q '^BOTH ELECTIONS' out
done
