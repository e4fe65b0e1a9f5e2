import random
import ./clerk
import ./samples { ladder, level_city, outlook_of, trend_of }
import ./trends { Trend }
import ./walk

// The Otters lead by 4 in ward A and by 4 in ward B, and trail by 1 in wards C and D.
fn outlook_with(take trends: List<Trend>) -> Outlook {
  var city = level_city()
  for block in [0, 3] { city.blocks[block].otters += 4 }
  for block in [6, 9] { city.blocks[block].wrens += 1 }
  Outlook { city, trends }
}

test "each party pairs to spread its own lead and to pack its rival's" {
  outlook = outlook_with([])
  map = WardMap.accept(ladder())

  by_otters = best_reply(outlook, :otters, map)
  expect by_otters.pairs.list()[..2] == [(0, 2), (1, 3)]
  expect expected_seats(outlook, :otters, by_otters) == 2.0

  by_wrens = best_reply(outlook, :wrens, map)
  expect by_wrens.pairs.list()[..3] == [(0, 1), (2, 4), (3, 5)]
  expect expected_seats(outlook, :wrens, by_wrens) == 2.0
}

test "the best pairing allows for the trends" {
  // By morning the Otters trail in A and B too, so they spread the newcomers in K and L over two
  // districts.
  outlook = outlook_with([trend_of(:otters, 0, 30, 5, 8), trend_of(:otters, 3, 33, 5, 8)])
  districts = best_reply(outlook, :otters, WardMap.accept(ladder()))
  expect districts.pairs.list()[4..] == [(8, 10), (9, 11)]
  expect expected_seats(outlook, :otters, districts) == 2.0
  expect expected_seats(outlook, :wrens, districts) == 2.0
}

test "a map's secured lead is that of the pairing that's worst for its maker" (
  seed: Int,
  party: Party,
) {
  var rng = random.new(seed)
  outlook = outlook_of(seed)
  map = clerk.make_draft(edit rng)
  leads = map.pairings.filter_map(pairs => map.districts(pairs)).map(districts => {
    expected_seats(outlook, party, districts) - expected_seats(outlook, party.rival(), districts)
  })

  worst = leads.min_by(lead => lead) else panic("a map has a pairing")
  expect (secured_lead(outlook, party, map) - worst).abs() < 1e-9
}

test "a map is worth the same, however it's lettered" (seed: Int, party: Party) {
  var rng = random.new(seed), letters = copy wards.all_wards
  outlook = outlook_of(seed)
  map = clerk.make_draft(edit rng)
  rng.shuffle(edit letters)
  var layout = copy map.layout
  for edit ward in layout.ward_of { ward = letters[ward] }
  shuffled = WardMap.accept(layout)
  expect secured_lead(outlook, party, shuffled) == secured_lead(outlook, party, map)
  expect walk.relettered(shuffled).layout == map.layout
}
