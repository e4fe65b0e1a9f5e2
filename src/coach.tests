import ./samples { level_city, rungs, trend_of }

// The Otters lead by 4 in ward A, and by morning will lead in both K and L, and trail in D and F.
fn outlook() -> Outlook {
  var city = level_city()
  city.blocks[0].otters += 4
  Outlook { city, trends: [trend_of(:otters, 9, 30, 1, 2), trend_of(:otters, 15, 33, 1, 2)] }
}

test "a review of a pairing names a better one, if there was one" {
  expect review_pairing(outlook(), :otters, [], :hard, rungs()) == """
    The Wrens drew this map expecting AB CE DF GH IK JL.
    You can expect 2.00 seats to their 2.00.
    The best was AB CE DF GH IK JL, for 3.00 seats to their 1.00.

    """

  best = strategy.best_reply(outlook(), :otters, rungs().map)
  expect review_pairing(outlook(), :otters, [], :hard, best) == """
    The Wrens drew this map expecting just that pairing.
    You can expect 3.00 seats to their 1.00.
    No pairing had better odds than yours.

    """
}

test "chances of the duel are compared exactly, and then rounded down" {
  top = Merit { duels_won: 6, duels_drawn: 0, edge: 0 }
  expect chances_missed(top, Merit { ..top, duels_won: 5, duels_drawn: 620 }, 625)
    == "Its chance of winning the duel was <1%, and yours was <1%.\n"
  expect chances_missed(Merit { ..top, duels_drawn: 619 }, top, 625)
    == "Its chance of drawing the duel was 99%, and yours was 0%.\n"
}

test "a review of a map says how it was paired" {
  expect review_map(outlook(), :wrens, rungs()) == """
    The Otters weighed 13 pairings, and chose AB CD EF GH IJ KL.
    You can expect 2.00 seats to their 2.00.

    """
}
