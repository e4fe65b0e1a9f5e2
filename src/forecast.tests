import random { Rng }
import ./clerk
import ./election
import ./samples { every_night, ladder, level_city, outlook_of, rungs, trend_of }
import ./ward_map { Districts }

test "rivals who arrive can tie a district or take it" {
  var city = level_city()
  city.blocks[0].otters += 3
  outlook = Outlook { city, trends: [trend_of(:wrens, 35, 4, 1, 5)] }
  expect outlook.forecast(:otters, ladder(), 0, 1) == Forecast {
    lead_today: 3,
    lowest_lead: -2,
    highest_lead: 2,
    nights: 5,
    nights_won: 2,
    nights_lost: 2,
  }
}

test "a move within a district changes nothing" {
  outlook = Outlook { city: level_city(), trends: [trend_of(:wrens, 0, 5, 1, 5)] }
  forecast = outlook.forecast(:wrens, ladder(), 0, 1)
  expect (forecast.lowest_lead, forecast.highest_lead, forecast.edge()) == (0, 0, 0)
}

fn random_districts(edit rng: Rng) -> Districts {
  map = clerk.make_draft(edit rng)
  pairs = rng.choice(map.pairings) else panic("a map has a pairing")
  map.districts(pairs) else panic("it's lawful")
}

test "a forecast matches holding the election after every possible night" (
  seed: Int,
  party: Party,
  is_random_map: Bool,
) {
  var rng = random.new(seed)
  outlook = outlook_of(seed)
  city = outlook.city
  districts = if is_random_map { random_districts(edit rng) } else { rungs() }
  results = every_night(outlook.trends)
    .map(moves => election.count(districts, trends.after_moves(city, moves)))

  for i, today in election.count(districts, city) {
    leads = results.map(seats => seats[i].votes.lead(party))
    forecast = outlook.forecast(party, districts.map.layout, today.one, today.other)
    expect forecast.lead_today == today.votes.lead(party)
    expect forecast.lowest_lead == leads.min() and forecast.highest_lead == leads.max()
    expect forecast.nights == results.size
    expect forecast.nights_won == results.count(seats => seats[i].winner == party)
    expect forecast.nights_lost == results.count(seats => seats[i].winner == party.rival())
  }
}
