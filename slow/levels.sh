#!/bin/sh
# Compares the levels under a limit, over 200 cities. It takes about a minute, so run it by hand:
#     stet build && PROGRAM=tmp/main slow/levels.sh
set -e

# Prints how many seats the computer's first map gains on the clerk's draft, on average over seeds 0
# to 199. A player who leads the computer's party runs `test` on both.
average_gain() {
  for seed in $(seq 0 199); do
    map=$("$PROGRAM" --seed "$seed" --limit 20 --level "$1" < /dev/null |
      sed -n 's/^[1-6] \(│.*│\).*/\1/p' | LC_ALL=C tr -cd A-L)
    printf 'test\nmap %s\ntest\n' "$map" |
      "$PROGRAM" --seed "$seed" --limit 20 --party wrens --first draw
  done | awk '
    /^[0-9.]+ seats to their/ { gain += (++tests % 2 ? -1 : 1) * ($1 - $5) }
    END { if (tests != 400) exit 1; print gain / 200 }'
}

easy=$(average_gain easy)
normal=$(average_gain normal)
hard=$(average_gain hard)
echo "Gains: easy $easy, normal $normal, hard $hard"
awk "BEGIN { exit !($easy < $normal && $normal < $hard && $hard >= 1.5) }"
