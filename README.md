# Wards That Drift Overnight

This is a boundary duel against the computer, for students of voting systems. It shows how the same
voters can elect very different councils, depending on who draws the lines and who moves house.

You lead the Otters or the Wrens in a city of 6 by 6 blocks. Each household is one voter, who always
votes and never changes party. One side divides the city into 12 wards, and the other pairs
neighboring wards to make 6 districts. Overnight some households move, along trends that both sides
were shown. In the morning each district's seat goes to the party with more votes there, and a tie
leaves it vacant. Then the roles reverse for a second election.

More seats over the two elections win the duel. Level seats go to the party with fewer voters, and
the opening says which that is, or that the duel would be drawn.

## Your first duel

Build the game, and start it in city number 2. The terminal needs 80 columns and UTF-8.

    stet build
    tmp/main --seed 2

You lead the Otters, and the Wrens have drawn the first map. After the rules, you see the night's
trends and the wards. Type `AE BC DF GH IL JK` to pair ward A with E, B with C, and so on:

    Tonight's trends:
      b4 → c6  3 to 8 Otter households, for lower rents
      c5 → a4  3 to 8 Otter households, for a good school
      f6 → f4  4 to 9 Wren households, for the tram stop
      e6 → e2  0 to 6 Wren households, for the night market

          a       b       c       d       e       f          Lead  Morning   Win
      ┌───────────────┬───────────────────────┬───────┐  AE   -13      -13    0%
    1 │ A -2    A +2  │ B -2    B +5    C +6  │ D  0  │  BC    +6    0..+6   85%
      │               │                       │       │  DF    -8       -8    0%
    2 │ E -1    A -9  │ B -2    C +4    C -3↓ │ D -2  │  GH    +9  +4..+14  100%
      │               │       ┌───────────────┘       │  IL   +26 +21..+31  100%
    3 │ E -3    E  0  │ B -2  │ F -3    F -1    D -2  │  JK   -14  -14..-8    0%
      ├───────────────┴───────┼───────┬───────────────┤
    4 │ G  0↑   H +1↓   H +2  │ I +1  │ J -7    J -3↓ │
      │               ┌───────┘       │               │
    5 │ G +3    G +3  │ I +6↓   I +3  │ J +1    K +2  │
      ├───────────────┘       ┌───────┘               │
    6 │ L +5    L +4    I +7↑ │ K +1    K -2↑   K -6↑ │
      └───────────────────────┴───────────────────────┘
    Every ward is paired. Type done to hold the election.

Each block shows its ward and your lead in households, with an arrow if a trend will raise or lower
that. On the right are your lead in each district, what it could be by morning, and your chance of
winning the seat. Type `done` to let the night pass and count the votes:

    District  Otters  Wrens  Seat
    AE            39     52  Wrens
    BC            56     56  vacant (the Otters led last night)
    DF            33     41  Wrens
    GH            46     34  Otters
    IL            54     31  Otters
    JK            44     52  Wrens

                   Votes       Seats  Proportional  Wasted votes
    Otters    272  50.6%    2  33.3%     3.0 seats           188
    Wrens     266  49.4%    3  50.0%     3.0 seats           133
    Vacant                  1  16.7%

Six Wren households moved to e2, and that cost you BC. *Proportional* is the number of seats that a
party's share of the votes would earn. A vote is *wasted* if its party didn't win that seat, or
already had just over half of the votes.

Press Enter for the second election, in which you draw. You start from a draft by the *clerk*, the
game's neutral mapmaker. Type `hint`:

    Try D d1. You could then expect 2.76 seats to their 3.04.

Type `D d1` to give block d1 to ward D, and then `done`. The Wrens pair your wards, and the results
end with this line:

    The Wrens win the duel, 6 seats to 5.

## What you can type

| When | Type | To |
|-|-|-|
| Drawing | `C b2 b3` | give blocks b2 and b3 to ward C |
| | `swap c2 a3` | give each of two blocks to the other's ward |
| | `map AAABBB CCCDDD EEEFFF GGGHHH IIIJJJ KKKLLL` | replace the whole map, row by row |
| | `test` | see the other side's best pairing of your map |
| Pairing | `AB CD` | pair ward A with B, and C with D |
| | `options` | list the districts that you could still make, with their odds |
| Either | `hint`, `undo`, `done` | get a suggestion, take back a change, or end your turn |
| Any time | `census` | count the households of each block, ward and district |
| | `show`, `rules`, `help` | see the board, the rules or the commands again |
| | `quit` | leave the duel, which isn't saved |

Hints are free and unlimited. A draft may break the rules while you work on it, but you can only
hand in a *lawful* map. That's one in which every ward is 2 to 4 blocks in one piece, and in range
if you've set a limit, and the wards can all be paired with neighbors. Blocks that meet only at a
corner don't touch.

## Options

| Option | What it chooses | Without it |
|-|-|-|
| `--seed N` | the city, its trends and its nights | a random city |
| `--party wrens` | the party that you lead | `otters` |
| `--first draw` | your role in the first election | `pair` |
| `--level hard` | the computer's skill, which is `easy`, `normal` or `hard` | `normal` |
| `--limit N` | that wards must be within N% of equal | no limit |
| `--inherit` | that the second election starts from the first one's map | the clerk's draft |

The options go together in any mix. A seed gives the same city, trends and nights whatever the other
options and your moves are, so a class can share a city, and you can replay a duel from the other
side. The opening shows the seed as the city's number, though replaying it gives away its nights.

### Equal wards

`--limit N` takes a whole percent from 10 to 50. Without it, districts can differ widely in voters.
With it, every ward's households must be within N% of a twelfth of the city's, with the ends
included and no rounding, as people live before that election's night. The limit is on wards, so any
neighbors may still be paired. The clerk's draft keeps it, and so do the computer's maps.

The briefing and `show` give the range in either role, and the drawing board gives each ward's
households under *Homes*. If no lawful map exists at N, that election uses the smallest whole
percent at which one does, and they say so. At 10%, that happens in about two second elections in
five. Each election starts from N. Drifting out of range overnight voids nothing, and the results
name the wards that did.

### Inheriting a map

With `--inherit`, the second election's draft is the map that has just voted. Only the wards carry
over, and not the pairs. If you draw second, you get that map with its letters unchanged, to change
or to hand in as it is. If the computer does, it starts from your map.

Under a limit, the second election's range applies to an inherited map too, and the night often puts
it out of range: nearly always at 10%, and over a third of the time at 50%. The briefing then says
so, and the map has to be mended before it's handed in. You can mend it by hand, or type `hint` for
a lawful map that moves the fewest blocks. Of those, it gives one with your largest expected lead in
seats, against the other side's best pairing. The computer also mends yours by moving the fewest
blocks, but without looking at the parties or the trends, and then improves on the mended map.

## How the computer plays

The computer plays for its expected lead in seats in both elections, and expects you to. After you
pair, it tells you which pairing it expected.

It draws by simulated annealing, starting from the clerk's draft or an inherited map. It shifts a
border, works out each district's exact odds from the trends, and judges the map by the best pairing
that you could answer it with. If the search gains nothing, it tries every change of one block, and
under a limit every swap of two, since a single block can then seldom move lawfully. Each level
searches for longer than the last. The easy level also ignores the trends, so its changes can make a
map worse for it, even one that it inherits.

## What the advice goes by

Most advice goes by your **expected lead in seats** in that election alone, so it may prefer a
vacant seat to a lost one. That's `hint` and the judgment after `done` when you pair in the first
election, and `test` and `hint` whenever you draw. A drawing hint is the best change of one block,
or under a limit, of one block or a swap. The odds on the board and in `options` are those of
winning one district.

When you pair in the **second** election, `hint` and the judgment go by your **chance of winning the
duel**, at every level. That counts the first election's seats and the rule for level seats, over
all the nights that the trends allow. Of pairings that tie, the best has the largest chance of a
drawn duel, and then the largest expected lead in seats. So it may be one that expects to trail, and
not the one that the computer expected. If you gave up some chance of winning, or else of drawing,
the judgment gives the best pairing's chance and yours.

## What's proved

Everything in this section is proved for every seed, option and line, and nothing in the next one
is. The proofs are about what the game decides, and they hold for every step that finishes.

Maps:

- A map is accepted exactly when it's lawful. Votes can be counted only on such a map, with each
  block in one ward and each ward paired to one neighbor, whether you or the computer drew it.
- Under a limit, every election is held on a map whose wards were all in range before that night.
  The percent is the smallest whole one, from your choice upward, at which a lawful map exists. If
  you chose no limit, none applies.
- The clerk's draft is lawful. The clerk goes only by the limit, each block's number of households
  and random numbers that the seed sets.
- Only the second election inherits a map, only with `--inherit`, and it's the map that has just
  voted. Your draft is that map, letters and all. Under a limit it may be out of range, but there's
  always some lawful map that you could hand in.

The night and the count:

- A new city's blocks have 13 to 17 households each, and neither party leads it by more than 6.
- The seed alone sets the city, the trends and the nights, however you play.
- Moving never adds or loses a voter of either party. Each trend moves a number of households in its
  posted range, between the blocks that it names, and nobody else moves. The trends never ask for
  more households than a block has, and the move never crashes.
- Each district's votes are those of its residents, so every voter is counted once. Its seat goes to
  the party with more votes there, and a tie leaves it vacant.
- More seats over both elections win the duel. If the seats are level, the party that began with
  fewer voters wins, and if neither did, the duel is drawn.

The order of play:

- Each election is held after its night, on the map and pairs that were handed in. The second starts
  from where people moved to, with the roles reversed. The duel ends only after that election, or
  when you leave.
- `done` never refuses a lawful map or pairing. Its answer includes the tables for the morning's
  count, and after the second election, the table and the verdict for both.
- A refused line changes nothing. Nor does asking for advice, help or a census.

The computer:

- It knows no more about the night than the posted trends say. It pairs by its party and level, your
  map, the evening's city and the trends. It draws by its party and level, the limit, that city,
  those trends, any map that it inherits and random numbers that are separate from the night's.
- Its starting draft is the clerk's, or the map that it inherits. If that's out of range, it's
  replaced by a lawful one first.
- It overlooks no lawful pairing of your map, and picks one that's highest by its own score.
- Before it puts the wards' letters in order, it picks either a map that it scores above its
  starting draft, or that draft itself. It keeps the draft only if no lawful change of one block
  scores higher, nor under a limit any swap of two.

Advice:

- Given a party and the first election's seats, `hint` and the judgment say that no pairing has
  better odds only if no lawful pairing wins the duel for that party on more of the mornings that
  they list. They list every morning that the trends allow, and no others.
- Given a limit, the map that's hinted for mending a draft is lawful under it.

## What's only tested

Maps:

- A mend moves the fewest blocks, and no map that's as near is better for you than the hinted one.
  For hinted mends of up to three blocks, and one of five, a referee with code of its own tries
  every map that's as near. Longer ones are compared with those of the same city upside down.

The night and the count:

- Each party has two trends, and each number in a trend's range is equally likely.
- Neither party is better to lead. Thousands of cities and their trends are compared with their
  mirror images, in which the parties have swapped places, and the computer plays both alike.
- The forecasts are right. They're compared with an election after every possible night.

The order of play:

- The options and the commands are read as described. Changing a draft or a pairing does what you
  asked, and `undo` takes it back.
- All that's printed is right, including its numbers and the winner's name, and you're shown the
  same leads and trends as the computer goes by. A test reads the boards, the moves and the tables
  of whole duels, and counts the votes and the households again with code of its own.
- `--inherit` changes nothing that's printed in the first election, apart from the rules.
- The game as a whole doesn't crash or hang, even in the search for a lawful map or the mending of
  one, and no answer takes over two seconds.

The computer:

- Its score is its expected lead in seats, and for a map, that's against your best pairing. The easy
  level's score leaves out the trends.
- Putting the wards' letters in order changes nothing but the letters.
- Each level draws better maps than the last, with or without a limit. slow/levels.sh compares them
  over 200 cities at 20%, and is run by hand.

Advice:

- The party, the earlier seats and the limit that the advice is given are the ones in your duel, and
  it counts each night once.
- Hints, `test` and `options` give good advice, and the same advice however the night will go. The
  referee plays out every pairing on every night, and checks the hints, the best pairing that's
  named, how ties are broken and the chances that are printed.
