# Notes

## Open questions
None.

## Rules that always hold
1. Every block belongs to exactly one ward, and every ward is in one piece.
2. A map is accepted only if its wards can all be paired, and a lawful map is never refused.
3. Every district is two wards that share a border, and every ward is in exactly one district.
4. Moving never adds or loses a voter of either party, and people move only as the trends said.
5. Every voter is counted once, in the district where they wake up.
6. Each seat goes to the party with more votes there, and a tie leaves it vacant.
7. The computer plays by the same rules as I do, and knows no more about the night.
8. The computer never hands in a map that's worse than its starting draft, nor one that's only as
   good when changing one block would gain, or under a limit, swapping two.
9. Neither party is better to lead than the other. Any city, with its trends, is as likely as its
   mirror image, in which the parties have swapped places.
10. When the seats end level, the duel ends as the opening said that it would.
11. Under a limit, no election is held on a map with a ward that was out of range when it was handed
    in, whoever drew it.
12. There's always a lawful map to hand in, and the limit is widened no further than that needs.
13. In the second election, I'm never told that no pairing has better odds than mine when another is
    likelier to win the duel.
14. Advice uses nothing about the night but the posted trends, and no answer takes over two seconds,
    whatever draft I've typed.
15. The hinted mend is lawful, no lawful map moves fewer blocks, and none that moves as few gives me
    a larger expected lead.

## Other rules
- A duel is two elections, and more seats over both win it. Level seats go to the party with fewer
  votes, and if those are level too, it's drawn. The opening says which it would be, directly under
  its "You lead the ..." line.
- A map has 12 wards of 2 to 4 blocks. With `--limit N`, each ward's households must also be within
  N% of a twelfth of the city's, compared exactly and with the ends included, as people live before
  that election's night. The limit is on wards, so any neighbors may be paired.
- If no lawful map exists at N, that election uses the smallest whole percent at which one does. A
  map that can't be paired doesn't count. The second election starts from N again.
- The briefing and `show` give the range in either role, and say so whenever it was widened.
- A draft's faults name each ward at most once, in letter order: for its size, or else for being in
  pieces, or else for its households. If the shapes are lawful but can't be paired, that comes last.
- Drifting out of range voids nothing. Each election's results name the wards that are outside that
  election's range by morning.
- The clerk's draft keeps the limit. It goes by the number of households, never by party or trends.
- With `--inherit`, the second election's draft is the map that has just voted, without its pairs.
  The player gets it with its letters unchanged and nothing to undo. In the first election, only the
  rules' explanation differs.
- An inherited map is held to the second election's limit, which is the same as without `--inherit`.
  If it's out of range, the briefing says so, in either role. It then has to be mended, and the
  limit is never widened or waived to spare it.
- The player still gets an out-of-range map as it was, and `done` and `test` refuse it. In that
  turn, if a draft's only faults are its households, `hint` gives a nearest lawful map to type.
- The computer's starting draft is a nearest lawful map to the one that it inherits, which is that
  map itself if it's in range. So its map may be worse than one that it couldn't lawfully keep.
- A nearest lawful map gives the fewest blocks to other wards. If there are several, the computer's
  is chosen by the number of households, never by party or trends. The hint's has my largest
  expected lead against the other side's best pairing, and a tie always goes the same way.
- Otherwise under a limit, a hint is the best change of one block or swap of two. Of equally good
  ones, a single block comes before a swap, and then the first in reading order. With no limit,
  neither the hints nor the computer try swaps.
- `swap` takes any two blocks, touching or not. If they're in one ward, or are the same block, it
  changes nothing and leaves nothing to undo.
- Between the elections, `census` shows the morning's households on the map that has just voted.
- The city's number is shown from the start, so that a class can share a city, even though replaying
  it gives away its nights.
- Blocks that meet only at a corner don't touch.
- A household is one voter, who always votes, and never changes party.
- A new city's blocks have 13 to 17 households each, and neither party leads it by more than 6.
- Four trends are posted before each map is drawn, two for each party. The Otters' are listed first,
  though either party's may have been chosen first. Each number of households in a trend's range is
  equally likely. The second election starts from where people moved to.
- A draft may break the rules until it's handed in. A line with a mistake in it changes nothing.
- A seed fixes the city, the trends and the nights, whatever the other options and moves are.
- Between the elections, `done` goes on to the second, as Enter does.
- The end of the input leaves the duel, as `quit` does, with exit code 0. Nothing is saved.
- Hints are free and unlimited.
- My best pairing in the first election is the one with the largest expected lead in seats, so it
  may prefer a vacant seat to a lost one. The computer pairs that way in both elections, and expects
  me to, so in the second it may expect a pairing that isn't my best.
- Of equally good pairings, `hint` leads to one that keeps most of my pairs.
- In the second election, a line under "The best was ..." gives its chance of winning the duel and
  mine, if its was larger. Otherwise it gives our chances of a draw, if its was larger. If neither
  was, there's no such line.
- At every level the computer starts from the clerk's draft, unless it inherits a map. A better map
  is one with a larger expected lead in seats against the best pairing, and the easy level judges
  that as if nobody would move, even where that spoils a map that it inherits. Easy stays clearly
  weaker than normal, and normal than hard, with or without a limit.
- Expected seats are shown to two places and chances as whole percents, but both are compared
  exactly, so a better pairing or a hint may show the same numbers as what you have.
- A chance is rounded down, so 100% is certain. A small one is shown as <1%, and not 0%.
