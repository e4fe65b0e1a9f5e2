import ./city { Votes }
import ./clerk
import ./duel {
  Role, drawing_turn_of, new_duel, outlook_in, pairing_turn_of, reach_second_election,
}
import ./election
import ./grid
import ./limit { Percent }
import ./samples {
  every_night, ladder, layout_of, lead_if_nobody_moves, level_city, limit_of, outlook_of, trend_of,
}
import ./trends

fn average_secured_lead(level: Level) -> F64 {
  var total = 0.0, rng = random.new(0)
  for seed in 0..6 {
    outlook = outlook_of(seed)
    total += strategy.secured_lead(outlook, :wrens, draw(level, outlook, :wrens, edit rng))
  }

  total / 6.0
}

test "each level draws better maps than the one below" {
  set_time_limit(120s)
  normal = average_secured_lead(:normal)
  expect average_secured_lead(:easy) + 0.5 < normal
  expect normal + 0.5 < average_secured_lead(:hard)
}

// How much the computer adds to the clerk's draft, on average over these duels' first cities.
fn average_gain(level: Level, percent: Int, seeds: Size) -> F64 {
  var total = 0.0
  for seed in 0..seeds {
    var dice = random.stream(seed, 1)
    outlook = outlook_of(seed)
    asked = limit_of(seed, percent)
    (draft, _) = clerk.draft_and_dice(dice, asked)
    map = draw(level, outlook, :wrens, edit dice, asked)
    expect map.limit is not none and map.limit == draft.limit
    total += strategy.secured_lead(outlook, :wrens, map)
      - strategy.secured_lead(outlook, :wrens, draft)
  }

  total / F64(seeds)
}

test "under a limit, each level still draws better maps than the one below" {
  set_time_limit(120s)
  percent = each(10, 20)
  expect average_gain(:easy, percent, 100) + 0.3 < average_gain(:normal, percent, 100)

  // The hard level is slower, and further ahead.
  expect average_gain(:normal, percent, 10) + 0.5 < average_gain(:hard, percent, 10)
}

test "only the easy level draws without reading the trends" {
  set_time_limit(120s)
  level = each(Level.all)
  outlook = outlook_of(3)
  var dice = random.new(3), same_dice = random.new(3)
  informed = draw(level, outlook, :wrens, edit dice)
  uninformed = draw(level, Outlook { ..outlook, trends: [] }, :wrens, edit same_dice)
  expect (informed.layout == uninformed.layout) == (level == :easy)
}

test "only the easy level pairs without reading the trends" {
  outlook = Outlook {
    city: level_city(),
    trends: [trend_of(:otters, 0, 30, 5, 8), trend_of(:otters, 3, 33, 5, 8)],
  }

  level = each(Level.all)
  districts = pair(level, outlook, :otters, WardMap.accept(ladder()))
  expect strategy.expected_seats(outlook, :otters, districts)
    == if level == :easy { 1.0 } else { 2.0 }
}

// This holds the elections themselves, and so doesn't depend on the forecasts.
test "no pairing would do better than the computer's, over every possible night" {
  (seed, level, party) = each((1, Level.normal, Party.otters), (2, Level.hard, Party.wrens))
  var rng = random.new(seed)
  outlook = outlook_of(seed)
  map = clerk.make_draft(edit rng)
  mornings = every_night(outlook.trends).map(moves => trends.after_moves(outlook.city, moves))
  leads = map.pairings.map(pairs => {
    districts = map.districts(pairs) else panic("it's lawful")
    mornings.sum(city => {
      seats = election.count(districts, city)
      election.seats_won(seats, party) - election.seats_won(seats, party.rival())
    })
  })

  chosen = map.pairings.find(pair(level, outlook, party, map).pairs) else panic("it's lawful")
  expect leads[chosen] == leads.max() and leads[chosen] != leads.min()
}

test "the easy level finds a gain that its search wanders past" {
  otters: [Size; 36] = [
    6, 7, 4, 6, 7, 6, 4, 8, 5, 2, 8, 9, 8, 8, 6, 9, 7, 8, 8, 7, 5, 7, 10, 11, 9, 10, 8, 8, 9, 11, 8,
    10, 7, 7, 9, 9,
  ]
  wrens: [Size; 36] = [
    9, 7, 13, 11, 9, 10, 9, 9, 11, 13, 9, 6, 5, 5, 10, 8, 8, 6, 6, 7, 11, 9, 5, 2, 6, 7, 5, 8, 6, 6,
    7, 4, 10, 6, 5, 8,
  ]
  var city = level_city()
  for block, edit votes in city.blocks {
    votes = Votes { otters: otters[block], wrens: wrens[block] }
  }

  var dice = random.stream(3, 1), clerks_dice = random.stream(3, 1)
  draft = clerk.make_draft(edit clerks_dice)
  expect draft.layout == layout_of("AABBBB AACDEE CCCDDE FGGHHH FIJKLL FIJKKK")
  expect lead_if_nobody_moves(city, :wrens, draft) == 2 - 4

  a4_in_g = WardMap.accept(layout_of("AABBBB AACDEE CCCDDE GGGHHH FIJKLL FIJKKK"))
  expect lead_if_nobody_moves(city, :wrens, a4_in_g) == 2 - 3

  map = draw(:easy, Outlook { city, trends: [] }, :wrens, edit dice)
  expect lead_if_nobody_moves(city, :wrens, map) > 2 - 4
}

test "the computer draws and pairs the same for either party" (seed: Int, is_easy: Bool) {
  level: Level = if is_easy { :easy } else { :normal }
  outlook = outlook_of(seed)
  mirror = samples.mirror_image(outlook)
  var dice = random.new(seed), same_dice = random.new(seed)
  map = draw(level, outlook, :otters, edit dice)
  expect draw(level, mirror, :wrens, edit same_dice).layout == map.layout
  expect pair(level, mirror, :otters, map).pairs == pair(level, outlook, :wrens, map).pairs
}

// A short search from the clerk's draft seldom catches up with a long one.
test "the computer keeps the gains of a map that it inherits" {
  set_time_limit(120s)
  level = each(Level.easy, Level.normal)
  seed = each(0..3)
  outlook = level.view_of(outlook_of(seed))
  var rng = random.new(seed)
  earlier = mapmaker.improve(outlook, :wrens, clerk.make_draft(edit rng), 3000, edit rng)
  map = draw(level, outlook_of(seed), :wrens, edit rng, inherited: earlier.layout)
  expect strategy.secured_lead(outlook, :wrens, map)
    >= strategy.secured_lead(outlook, :wrens, earlier)
}

test "the computer mends an inherited map, and gets no wider a limit than the clerk would" (
  seed: Int,
) {
  outlook = outlook_of(seed)
  var rng = random.new(seed)
  asked = limit_of(seed, each(10, 30))
  inherited = clerk.make_draft(edit rng).layout
  map = draw(:normal, outlook, :wrens, edit rng, asked, inherited)
  expect map.limit == clerk.draft_and_dice(rng, asked).0.limit
  mended = mender.blind_mend_for_computer(inherited, surveyor.limit_in_force(asked))
  expect strategy.secured_lead(outlook, :wrens, map)
    >= strategy.secured_lead(outlook, :wrens, mended)
}

// The night's dice also post the trends, so they can't be swapped before the computer draws.
test "the computer's map can be drawn again without the night's dice, in either election" {
  set_time_limit(120s)
  level = each(Level.all)
  first_role = each(Role.all)
  var duel = new_duel(1, first_role, level), dice = random.stream(1, 1)
  if first_role == :draw {
    _ = clerk.make_draft(edit dice)
    _ = reach_second_election(edit duel)
  }

  turn = pairing_turn_of(duel)
  expect turn.map.layout == draw(level, outlook_in(duel), :wrens, edit dice).layout
}

// This holds the elections themselves, and so doesn't depend on how the computer judges a map.
test "the easy level's map is never worse than the clerk's, and is better if one block would gain" {
  set_time_limit(120s)
  seed = each(0..200)
  drawing = new_duel(seed, :draw, :easy)
  clerks = drawing_turn_of(drawing)
  computers = pairing_turn_of(new_duel(seed, :pair, :easy))
  city = outlook_in(drawing).city
  drafted = lead_if_nobody_moves(city, :wrens, clerks.finish())
  handed_in = lead_if_nobody_moves(city, :wrens, computers.map)
  if handed_in > drafted { return }

  expect handed_in == drafted
  for block in grid.all_blocks {
    for ward in wards.all_wards {
      var layout = copy clerks.draft
      layout.ward_of[block] = ward
      changed = WardMap.accept(layout) catch _ { continue }
      expect lead_if_nobody_moves(city, :wrens, changed) <= drafted
    }
  }
}

test "under a limit, the computer starts from the draft that the player would be given" (
  seed: Size,
  limit: Percent,
) {
  var drawing = new_duel(seed, :draw, :normal, :wrens, limit)
  clerks = drawing_turn_of(drawing)
  computers = pairing_turn_of(new_duel(seed, :pair, :normal, limit: limit))
  if drawing.respond("hint").starts_with("No single") and computers.map.layout == clerks.draft {
    return
  }

  expect strategy.secured_lead(outlook_in(drawing), :wrens, computers.map)
    > strategy.secured_lead(outlook_in(drawing), :wrens, clerks.finish())
}
