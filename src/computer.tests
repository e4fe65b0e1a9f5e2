import ./election
import ./samples { every_night, ladder, level_city, outlook_of, trend_of }
import ./trends

fn average_secured_lead(level: Level) -> F64 {
  var total = 0.0, rng = random.new(0)
  for seed in 0..6 {
    outlook = outlook_of(seed)
    total += mapmaker.secured_lead(outlook, :wrens, draw(level, outlook, :wrens, edit rng))
  }

  total / 6.0
}

test "each level draws better maps than the one below" {
  set_time_limit(120s)
  normal = average_secured_lead(:normal)
  expect average_secured_lead(:easy) + 0.5 < normal
  expect normal + 0.5 < average_secured_lead(:hard)
}

test "only the easy level draws without reading the trends" {
  set_time_limit(120s)
  level = each(Level.all)
  outlook = outlook_of(3)
  var dice = random.new(3), same_dice = random.new(3)
  informed = draw(level, outlook, :wrens, edit dice)
  uninformed = draw(level, Outlook { ..outlook, trends: [] }, :wrens, edit same_dice)
  expect (informed.layout == uninformed.layout) == (level == :easy)
}

test "only the easy level pairs without reading the trends" {
  outlook = Outlook {
    city: level_city(),
    trends: [trend_of(:otters, 0, 30, 5, 8), trend_of(:otters, 3, 33, 5, 8)],
  }

  level = each(Level.all)
  districts = pair(level, outlook, :otters, WardMap.accept(ladder()))
  expect strategy.expected_seats(outlook, :otters, districts)
    == if level == :easy { 1.0 } else { 2.0 }
}

// This holds the elections themselves, and so doesn't depend on the forecasts.
test "no pairing would do better than the computer's, over every possible night" {
  (seed, level, party) = each((1, Level.normal, Party.otters), (2, Level.hard, Party.wrens))
  var rng = random.new(seed)
  outlook = outlook_of(seed)
  map = mapmaker.neutral_map(edit rng)
  mornings = every_night(outlook.trends).map(moves => trends.after_moves(outlook.city, moves))
  leads = map.pairings.map(pairs => {
    districts = map.districts(pairs) else panic("it's lawful")
    mornings.sum(city => {
      seats = election.count(districts, city)
      election.seats_won(seats, party) - election.seats_won(seats, party.rival())
    })
  })

  chosen = map.pairings.find(pair(level, outlook, party, map).pairs) else panic("it's lawful")
  expect leads[chosen] == leads.max() and leads[chosen] != leads.min()
}
