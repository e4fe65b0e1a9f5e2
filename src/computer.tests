import ./samples { ladder, level_city, outlook_of, trend_of }

fn average_secured_lead(level: Level) -> F64 {
  var total = 0.0, rng = random.new(0)
  for seed in 0..6 {
    outlook = outlook_of(seed)
    total += mapmaker.secured_lead(outlook, :wrens, draw(level, outlook, :wrens, edit rng))
  }

  total / 6.0
}

test "each level draws better maps than the one below" {
  set_time_limit(120s)
  normal = average_secured_lead(:normal)
  expect average_secured_lead(:easy) + 0.5 < normal
  expect normal + 0.5 < average_secured_lead(:hard)
}

test "only the easy level pairs without reading the trends" {
  outlook = Outlook {
    city: level_city(),
    trends: [trend_of(:otters, 0, 30, 5, 8), trend_of(:otters, 3, 33, 5, 8)],
  }

  level = each(Level.all)
  districts = pair(level, outlook, :otters, WardMap.accept(ladder()))
  expect strategy.expected_seats(outlook, :otters, districts)
    == if level == :easy { 1.0 } else { 2.0 }
}
