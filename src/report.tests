import ./samples { ladder, level_city, rungs, trend_of }

test "the results name each seat's holder, and compare seats with votes" {
  var evening = level_city()
  evening.blocks[0].otters += 1
  evening.blocks[6].otters += 2
  evening.blocks[35].wrens += 30
  morning =
    trends.after_moves(evening, [Move { trend: trend_of(:otters, 6, 12, 1, 2), households: 2 }])
  seats = election.count(rungs(), morning)

  expect returns(seats, election.count(rungs(), evening)) == """
    District  Otters  Wrens  Seat
    AB            61     60  Otters
    CD            60     60  vacant (the Otters led last night)
    EF            62     60  Otters (it was tied last night)
    GH            60     60  vacant
    IJ            60     60  vacant
    KL            60     90  Wrens

    """
  expect seats_and_votes(seats) == """
                   Votes       Seats  Proportional  Wasted votes
    Otters    363  48.2%    2  33.3%     2.9 seats           240
    Wrens     390  51.8%    1  16.7%     3.1 seats           314
    Vacant                  3  50.0%

    """
}

test "a district's line has its lead, the morning's range and the chance of a win" {
  var city = level_city()
  city.blocks[0].otters += 3
  outlook = Outlook { city, trends: [trend_of(:wrens, 35, 4, 1, 6)] }
  expect prospects(outlook, :otters, ladder(), 0, 1) == "AB    +3   -3..+2   33%"
  expect prospects(outlook, :wrens, ladder(), 0, 1) == "AB    -3   -2..+3   50%"
  expect prospects(outlook, :otters, ladder(), 0, 0) == "A     +3       +3"
}

test "a chance is never rounded to a certainty" {
  expect chance(1, 625) == "<1%"
  expect chance(624, 625) == "99%"
}

test "a trend is posted as a range, and reported as a number" {
  trend = trend_of(:wrens, 35, 4, 1, 6)
  expect posted_trends([trend]).ends_with("  f6 → e1  1 to 6 Wren households, for the tram stop\n")
  expect overnight([Move { trend, households: 1 }]).ends_with("  f6 → e1  1 Wren household\n")
}

test "the verdict says who won, and how" {
  var city = level_city()
  expect verdict(election.count(rungs(), city), :otters).starts_with("The duel is drawn")
  city.blocks[0].otters += 5
  expect verdict(election.count(rungs(), city), :otters) == "You win the duel, 1 seat to 0.\n"
  city.blocks[35].wrens += 4
  expect verdict(election.count(rungs(), city), :otters)
    == "The Wrens win the duel, 1 seat to 1, by needing fewer votes.\n"
}

test "the drawing board fits 80 columns under a limit, even with the whole city in one ward" {
  var city = level_city()
  for edit votes in city.blocks { votes.wrens += 5 }
  outlook = Outlook { city, trends: [trend_of(:wrens, 35, 4, 1, 6)] }
  layout = samples.layout_of("A".repeat(35) + "B")
  board = ward_board(outlook, :otters, layout, Limit { census: Census(city), percent: 10 })
  expect board.contains("-181..-176") and board.lines().all(line => line.char_count() <= 80)
}
