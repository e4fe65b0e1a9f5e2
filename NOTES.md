# Notes

## Rules that always hold
1. Every block belongs to exactly one ward, and every ward is in one piece.
2. A map is accepted only if its wards can all be paired, and a lawful map is never refused.
3. Every district is two wards that share a border, and every ward is in exactly one district.
4. Moving never adds or loses a voter of either party, and people move only as the trends said.
5. Every voter is counted once, in the district where they wake up.
6. Each seat goes to the party with more votes there, and a tie leaves it vacant.
7. The computer plays by the same rules as I do. Neither it nor the advice that I'm given uses
   anything about the night but the posted trends.
8. The computer never hands in a map that's worse than its starting draft, nor one that's only as
   good when changing one block would gain, or under a limit, swapping two.
9. Neither party is better to lead than the other. Any city, with its trends, is as likely as its
   mirror image, in which the parties have swapped places.
10. When the seats end level, the duel ends as the opening said that it would.
11. Under a limit, no election is held on a map with a ward that was out of range when it was handed
    in, whoever drew it.
12. There's always a lawful map to hand in. The limit is widened no further than that needs, and
    never to spare an inherited map.
13. In the second election, I'm never told that no pairing has better odds than mine when another is
    likelier to win the duel.
14. No answer takes over two seconds, whatever draft I've typed.
15. The hinted mend is lawful, no lawful map moves fewer blocks, and none that moves as few gives me
    a larger expected lead.

## Other rules
- The opening says who would win on level seats directly under its "You lead the ..." line.
- The Otters' trends are listed first, though either party's may have been chosen first.
- A draft's faults name each ward at most once, in letter order: for its size, or else for being in
  pieces, or else for its households. If the shapes are lawful but can't be paired, that comes last.
- `done`, `test` and `hint` refuse a draft that isn't lawful. The one exception is that `hint` gives
  a mend in a turn that began with an inherited map, if the draft's only faults are its households.
- An inherited map comes with nothing to undo.
- The computer's starting draft is the mended map, so the one that it hands in may be worse than an
  inherited map that it couldn't lawfully keep.
- `swap` takes any two blocks, touching or not. If they're in one ward, or are the same block, it
  changes nothing and leaves nothing to undo.
- Of equally good hints, a single block comes before a swap, and then the first in reading order. A
  pairing hint leads to one that keeps most of my pairs, and a tie between mends always goes the
  same way.
- Expected seats are shown to two places and chances as whole percents, but both are compared
  exactly, so a better pairing or a hint may show the same numbers as what I have. A chance is
  rounded down, so 100% is certain, and a small one is shown as <1%, and not 0%.
- Between the elections, `census` shows the morning's households on the map that has just voted, and
  `done` goes on to the second, as Enter does.
- The end of the input leaves the duel, as `quit` does, with exit code 0.
