# Reviews

## 2027-01-09, at commit 209add9
**No bug found.** These were tried on the built program:
- 3,000 whole duels, mixing the parties, roles, levels, limits and `--inherit`, against a separate
  model of the rules. The odds, hints, pairings, ranges, moves, counts and verdicts all agreed, and
  every line fit 80 columns. The slowest answer took 0.4 s.
- 32,000 hints for mending a map, up to 22 blocks from a lawful one. Each was lawful, and came
  within 0.02 s. For 2,229 mends, a separate exhaustive search found none that moves fewer blocks.
- 30,000 cities as far as the second election, with `--limit 10 --inherit`. None crashed or stalled.
- 1,500 duels with and without `--inherit`. The first election was the same apart from the rules,
  and so were the second's city, trends and range.
- The three levels, with no limit and at limits from 10 to 50, from the clerk's draft and from an
  inherited map. On average, each always drew better maps than the one below it.
- Bad and repeated options, the largest seed, CR LF, tabs, control characters, bytes that aren't
  UTF-8, commands in the wrong turn, one ward of 36 blocks, and `undo` past the start of a turn.

### For the owner to decide
Both are deliberate, and in NOTES.md.
1. **Under a limit, an inherited map often can't be handed in as it is,** though the ticket says
   that it may. With `--seed 2 --limit 20 --inherit`, type `AB CE DF GH IK JL`, `done`, Enter and
   `done`. That's refused, as J has 35 households and K 31, where the range is 36 to 53. The
   briefing warns of it, and `hint` gives a lawful map. The computer has to mend its map too, so a
   student who studies how a gerrymander lasts may see one undone by the limit. Over 200 cities it
   had to 97% of the time at a limit of 10, 58% at 20 and 46% at 50. This is NOTES.md's open
   question.
2. **The easy level can spoil a map that it inherits,** since it ignores the trends. With
   `--seed 4 --first draw --level easy --inherit`, type `done` and Enter. The Wrens' expected lead
   is 1.56 seats lower on their map than on the one that they could have kept. A student could take
   its changes for improvements. Normal and hard never did worse than a map that they could keep.

## 2027-01-09, at commit 6d1b937
**No bug found.** This review looked where the one above didn't, on the built program:
- A real terminal and a live pipe: Ctrl-D in mid-line, Ctrl-C, arrow keys, pasted lines, and being
  stopped and resumed. Also input that's closed, non-blocking or lacks its last newline, a full
  disk, and the program piped into itself.
- 1,000 duels with 150 random edits, mistakes and `undo`s in each turn, against a separate model.
  The drafts, pairs, drawn borders, arrows, dead-end warnings and `options` all agreed. Following
  the hints from there always came to an end, and `test` and `done` gave the odds that they
  foretold.
- 1,921 maps with lawful shapes that can't be paired, and 4,368 that can be in just one way. `done`,
  `test` and `hint` refused all of the first kind, and all of the second were called lawful.
- A search for the drafts that are slowest to mend, at every limit from 10 to 50. The worst took
  0.02 s.
- 40,000 cities as far as the second election, spread over every limit. Neither party was favored,
  in any block or by the trends. Moves were even over their ranges, and the seats won matched those
  expected (2.57 on average).

### For the owner to decide
Both follow from rules in NOTES.md. The two above still stand.
1. **In the second election, the "best" pairing can lose the duel for certain,** when another might
   win it. Hints go by the expected lead in seats, and ignore the score so far. With
   `--seed 486 --first draw`, type `I f3`, `done` and Enter. The seats are 3 to 3, and level seats
   go to the Wrens. The hints lead to `AB CD EG FJ HI KL`, and say "No pairing has better odds than
   this one." That's sure to end 6 to 6, and lose. `AC BE DH FJ GI KL` has the same expected lead,
   and wins the duel on 40% of nights. A student could take "odds" for the odds of winning. In 28 of
   1,000 cities, the hinted pairing gave up over 10 points of that chance. The hard level pairs by
   the same rule, and gave up as much in 2 of 400.
2. **The hint for mending a map can cost a seat,** since it ignores the parties, and doesn't say so.
   With `--seed 215 --limit 20 --inherit`, type `AB CD EH FG IJ KL`, `done`, Enter and `hint`. Its
   map gives f5 to L, for 1.00 seats to their 5.00. `L d5` also moves one block, and gives 2.00 to
   4.00. In 11 of 114 mends of one or two blocks, one as small had an expected lead at least a seat
   larger. Further hints can win some of it back.
