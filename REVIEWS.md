# Reviews

## 2027-01-09, at commit 209add9
**No bug found.** These were tried on the built program:
- 3,000 whole duels, mixing the parties, roles, levels, limits and `--inherit`, against a separate
  model of the rules. The odds, hints, pairings, ranges, moves, counts and verdicts all agreed, and
  every line fit 80 columns. The slowest answer took 0.4 s.
- 32,000 hints for mending a map, up to 22 blocks from a lawful one. Each was lawful, and came
  within 0.02 s. For 2,229 mends, a separate exhaustive search found none that moves fewer blocks.
- 30,000 cities as far as the second election, with `--limit 10 --inherit`. None crashed or stalled.
- 1,500 duels with and without `--inherit`. The first election was the same apart from the rules,
  and so were the second's city, trends and range.
- The three levels, with no limit and at limits from 10 to 50, from the clerk's draft and from an
  inherited map. On average, each always drew better maps than the one below it.
- Bad and repeated options, the largest seed, CR LF, tabs, control characters, bytes that aren't
  UTF-8, commands in the wrong turn, one ward of 36 blocks, and `undo` past the start of a turn.

### For the owner to decide
Both are deliberate, and in NOTES.md.
1. **Under a limit, an inherited map often can't be handed in as it is,** though the ticket says
   that it may. With `--seed 2 --limit 20 --inherit`, type `AB CE DF GH IK JL`, `done`, Enter and
   `done`. That's refused, as J has 35 households and K 31, where the range is 36 to 53. The
   briefing warns of it, and `hint` gives a lawful map. The computer has to mend its map too, so a
   student who studies how a gerrymander lasts may see one undone by the limit. Over 200 cities it
   had to 97% of the time at a limit of 10, 58% at 20 and 46% at 50. This is NOTES.md's open
   question.
2. **The easy level can spoil a map that it inherits,** since it ignores the trends. With
   `--seed 4 --first draw --level easy --inherit`, type `done` and Enter. The Wrens' expected lead
   is 1.56 seats lower on their map than on the one that they could have kept. A student could take
   its changes for improvements. Normal and hard never did worse than a map that they could keep.
