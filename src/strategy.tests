import ./samples { ladder, level_city, trend_of }
import ./trends { Trend }

// The Otters lead by 4 in ward A and by 4 in ward B, and trail by 1 in wards C and D.
fn outlook_with(take trends: List<Trend>) -> Outlook {
  var city = level_city()
  for block in [0, 3] { city.blocks[block].otters += 4 }
  for block in [6, 9] { city.blocks[block].wrens += 1 }
  Outlook { city, trends }
}

test "each party pairs to spread its own lead and to pack its rival's" {
  outlook = outlook_with([])
  map = WardMap.accept(ladder())

  by_otters = best_reply(outlook, :otters, map)
  expect by_otters.pairs.list()[..2] == [(0, 2), (1, 3)]
  expect expected_seats(outlook, :otters, by_otters) == 2.0

  by_wrens = best_reply(outlook, :wrens, map)
  expect by_wrens.pairs.list()[..3] == [(0, 1), (2, 4), (3, 5)]
  expect expected_seats(outlook, :wrens, by_wrens) == 2.0
}

test "the best pairing allows for the trends" {
  // By morning the Otters trail in A and B too, so they spread the newcomers in K and L over two
  // districts.
  outlook = outlook_with([trend_of(:otters, 0, 30, 5, 8), trend_of(:otters, 3, 33, 5, 8)])
  districts = best_reply(outlook, :otters, WardMap.accept(ladder()))
  expect districts.pairs.list()[4..] == [(8, 10), (9, 11)]
  expect expected_seats(outlook, :otters, districts) == 2.0
  expect expected_seats(outlook, :wrens, districts) == 2.0
}
