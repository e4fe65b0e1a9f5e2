# Wards That Drift Overnight

A boundary duel against the computer, for students of voting systems. You lead the Otters or the
Wrens in a city of 6 by 6 blocks. One side draws 12 wards of 2 to 4 blocks, and the other pairs
neighboring wards to make 6 districts, which can differ widely in voters unless you set a limit.
Overnight some households move, along trends that both sides were shown. The votes are counted and
set beside the seats, and then the roles reverse. More seats over the two elections win. Level seats
go to the party with fewer voters, and the opening says which that is, or that the duel would be
drawn.

## Playing

    stet build
    tmp/main
    tmp/main --seed 2 --first draw --party wrens --level hard --limit 20
    tmp/main --seed 2 --inherit

The levels are `easy`, `normal` and `hard`. The same seed gives the same city and the same nights,
so a class can share a city, and you can replay a duel from the other side. The opening shows the
seed as the city's number, and replaying a seed gives away its nights. The terminal needs 80 columns
and UTF-8.

| When | Type | To |
|-|-|-|
| Drawing | `C b2 b3` | give blocks b2 and b3 to ward C |
| | `swap c2 a3` | give each of two blocks to the other's ward |
| | `map AAABBB CCCDDD EEEFFF GGGHHH IIIJJJ KKKLLL` | replace the whole map, row by row |
| | `test` | see the other side's best pairing of your map |
| Pairing | `AB CD` | pair ward A with B, and C with D |
| | `options` | list the districts that you could still make, with their odds |
| Either | `hint`, `undo`, `done` | get a suggestion, take back a change, or end your turn |
| Any time | `census` | count the households of each block, ward and district |
| | `show`, `rules`, `help`, `quit` | |

The computer draws by simulated annealing. It shifts a border, works out each district's exact odds
from the trends, and judges the map by the best pairing that you could answer it with. It starts
from the clerk's draft or an inherited map, and if the search gains nothing, it tries every change
of one block. After you pair, it tells you which pairing it expected. The easy level ignores the
trends.

In the results, *proportional* is the number of seats that a party's share of the votes would earn.
A vote is *wasted* if its party didn't win that seat, or already had just over half of the votes.

## What the advice goes by

When you pair in the **second** election, `hint` and the judgment after `done` go by your **chance
of winning the duel**, at every level. That counts the first election's seats and the rule for level
seats, over all the nights that the trends allow. Of pairings that tie, the best has the largest
chance of a drawn duel, and then the largest expected lead in seats. So it may be one that expects
to trail. If you gave up some chance of winning, or else of drawing, the judgment says how much.

All other advice goes by your **expected lead in seats** in that election alone. That's `hint` and
the judgment when you pair in the first election, and `test` and `hint` whenever you draw. The
computer plays for expected seats in both elections too, and expects you to. The odds on the board
and in `options` are those of winning one district.

## Equal wards

`--limit N` takes a whole percent from 10 to 50. Every ward's households must then be within N% of a
twelfth of the city's, ends included, as people live before that election's night. The briefing and
`show` give the range, and the drawing board gives each ward's households under *Homes*. The limit
is on wards, so any neighbors may still be paired. A seed gives the same city, trends and nights at
any limit, or none.

If no lawful map exists at N, that election uses the smallest whole percent at which one does, and
says so. At 10%, that happens in about two second elections in five. Each election starts from N.

The clerk's draft keeps the limit, and so do the computer's maps. A single block can seldom move
lawfully, so hints suggest swaps too, and the computer tries every swap before it settles for the
draft. Drifting out of range overnight voids nothing, and the results name the wards that did.

## Inheriting a map

With `--inherit`, the second election's draft is the map that has just voted, in place of a new one
from the clerk. Only the wards carry over, and not the pairs. If you draw second, you get that map
with its letters unchanged, to change or to hand in as it is. If the computer does, it starts from
your map at every level. The option goes with any of the others, and a seed gives the same first
election, trends and nights with it or without it.

Under a limit, the second election's range applies to an inherited map too, and the night often puts
it out of range: nearly always at 10%, and over a third of the time at 50%. The briefing then says
so, and the map has to be mended before it's handed in. You can mend it by hand, or type `hint` for
a lawful map that moves the fewest blocks. Of those, it gives one with your largest expected lead in
seats, against the other side's best pairing. The computer also mends yours by moving the fewest
blocks, but without looking at the parties, and then improves on the mended map.

## What's proved

A map is *lawful* if every block is in one ward, every ward is 2 to 4 blocks in one piece and in
range if there's a limit, and the wards can all be paired with neighbors. The *clerk* is the game's
neutral mapmaker, who makes the draft that each drawing turn starts from, unless a map is inherited.

These rules are about what the game decides. Reading what you type and printing the answers, with
their numbers and the winner's name, are only tested. The rules hold for every step that finishes,
but only the overnight move is proved never to crash. That the rest doesn't crash or hang, including
the search for a lawful map and the mending of one, is only tested.

Maps:

- A map is accepted exactly when it's lawful. Votes can be counted only on such a map, with each
  ward paired to one neighbor, whether you or the computer drew it.
- Under a limit, every election is held on a map whose wards were all in range before that night.
  The percent is the smallest whole one, from your choice upward, at which a lawful map exists. If
  you chose no limit, none applies.
- The clerk's draft is lawful. The clerk goes only by the limit, each block's number of households
  and random numbers that the seed sets.
- Only the second election inherits a map, only with `--inherit`, and it's the map that has just
  voted. Your draft is that map, letters and all. Under a limit it may be out of range, but there's
  always some lawful map that you could hand in.
- The computer's starting draft is the clerk's, or the map that it inherits. If that's out of range,
  it's mended into a lawful one first. That mending moves the fewest blocks is only tested.

The night and the count:

- A new city's blocks have 13 to 17 households each, and neither party leads it by more than 6.
- The seed alone sets the city, the trends and the nights, however you play.
- Moving never adds or loses a voter of either party. Each trend moves a number of households in its
  posted range, between the blocks that it names, and nobody else moves. The trends never ask for
  more households than a block has.
- Each district's votes are those of its residents, so every voter is counted once. Its seat goes to
  the party with more votes there, and a tie leaves it vacant.
- More seats over both elections win the duel. If the seats are level, the party that began with
  fewer voters wins, and if neither did, the duel is drawn.

The order of play:

- Each election is held after its night, on the map and pairs that were handed in. The second starts
  from where people moved to, with the roles reversed. The duel ends only after that election, or
  when you leave.
- `done` never refuses a lawful map or pairing. Its answer includes the tables for the morning's
  count, and after the second election, the table and the verdict for both.
- A refused line changes nothing. Nor does asking for advice, help or a census.

Advice:

- When you pair in the second election, `hint` and the judgment say that no pairing has better odds
  only if no lawful pairing wins the duel on more nights. That's counted on every morning that the
  trends allow, and no others. That each night counts once is only tested.
- The map that's hinted for mending a draft is lawful. That none is nearer, and that none as near is
  better for you, is only tested.

Both hold for the party, the earlier seats and the limit that the advice is asked about. That those
are the ones in your duel is only tested.

The computer:

- It knows no more about the night than the posted trends say. It pairs by its party and level, your
  map, the evening's city and the trends. It draws by its party and level, the limit, that city,
  those trends, any map that it inherits and random numbers that are separate from the night's.
- It overlooks no lawful pairing of your map, and picks one that it scores highest.
- It picks either a map that it scores above its starting draft, or that draft itself. It keeps the
  draft only if no lawful change of one block scores higher, nor under a limit any swap of two. It
  then puts the wards' letters in order. That this changes nothing but the letters is only tested.

The computer's score is meant to be its expected lead in seats, and for a map, that's against your
best pairing. That the score is right is only tested. The easy level's score leaves out the trends,
so its changes can make a map worse for it.

## What's only tested

- The forecasts, which are compared with an election after every possible night.
- All that's printed, and that you're shown the same leads and trends as the computer goes by. A
  test reads the boards, the moves and the tables of whole duels, and counts the votes and the
  households again with code of its own.
- That hints, `test` and `options` give good advice, and the same advice however the night will go.
  A referee with code of its own plays out every pairing on every night, and checks the hints, the
  best pairing that's named, how ties are broken and the chances that are printed. For mends of up
  to three blocks, and one of five, it tries every map that's as near. Longer mends are compared
  with those of the same city upside down.
- That each number in a trend's range is equally likely, and that each party has two trends.
- That neither party is better to lead. Thousands of cities and their trends are compared with their
  mirror images, in which the parties have swapped places, and the computer plays both alike.
- That each level draws better maps than the last, with or without a limit. slow/levels.sh compares
  them over 200 cities at 20%, and is run by hand.
- That `--inherit` changes nothing that's printed in the first election, apart from the rules.
- That no answer takes over two seconds.
- Reading the options and the commands, changing a draft or a pairing, and `undo`.
