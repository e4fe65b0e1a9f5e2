// A slow judge of advice, which tries every choice that the player had. It uses none of the game's
// code for forecasting, counting or choosing.
import ./city { Party }
import ./forecast { Outlook }
import ./limit { Limit }
import ./pairs { Pairs }
import ./report
import ./samples { every_night }
import ./ward_map { WardMap }
import ./wards { Layout, all_wards, ward_count }

// What a pairing brings the player, added up over every night.
pub data Record {
  pairs: Pairs,
  nights: Int,
  duels_won: Int = 0,
  duels_drawn: Int = 0,
  seats_won: Int = 0,
  seats_lost: Int = 0,
}

// A better pairing has a larger rank.
pub fn Record.rank(self) -> (Int, Int, Int) { (@duels_won, @duels_drawn, @seats_won - @seats_lost) }

// Plays out each pairing of the map. `head_start` is the player's lead in seats from the first
// election, or none if this is the first, which can't end the duel.
pub fn play_out(outlook: Outlook, player: Party, map: WardMap, head_start: Int?) -> List<Record> {
  mornings = morning_leads(outlook, player, map.layout)
  extra_voters = outlook.city.blocks.sum(votes => votes.lead(player))
  map.pairings.map(pairs => {
    districts = pairs.list()
    var record = Record { pairs, nights: mornings.size }
    for leads in mornings {
      won = districts.count(((one, other)) => leads[one] + leads[other] > 0)
      lost = districts.count(((one, other)) => leads[one] + leads[other] < 0)
      record.seats_won += won
      record.seats_lost += lost

      margin = (head_start else continue) + won - lost
      if margin > 0 or (margin == 0 and extra_voters < 0) { record.duels_won += 1 }
      if margin == 0 and extra_voters == 0 { record.duels_drawn += 1 }
    }

    record
  })
}

// The player's lead in each ward, after each possible night.
fn morning_leads(outlook: Outlook, player: Party, layout: Layout) -> List<[Int; ward_count]> {
  var evening = [0; ward_count]
  for block, ward in layout.ward_of { evening[ward] += outlook.city.blocks[block].lead(player) }

  every_night(outlook.trends).map(moves => {
    var leads = evening
    for move in moves {
      gain = if move.trend.party == player { move.households } else { -move.households }
      leads[layout.ward_of[move.trend.from]] -= gain
      leads[layout.ward_of[move.trend.to]] += gain
    }

    leads
  })
}

fn best_of(records: [Record]) -> List<Record> {
  top = records.map(record => record.rank()).max()
  records.filter(record => record.rank() == top)
}

// The hint has to name a pair from a best pairing that keeps as many of the player's pairs as any.
pub fn check_pairing_hint(records: [Record], so_far: Pairs, hint: Str) {
  made = so_far.list()
  lacking = best_of(records).map(best => best.pairs.list().filter(pair => not made.has(pair)))
  fewest = lacking.map(pairs => pairs.size).min()
  if fewest == 0 {
    expect hint == "No pairing has better odds than this one.\n"
    return
  }

  wanted = lacking.filter(pairs => pairs.size == fewest).flat_map(pairs => pairs)
  expect wanted.map(((one, other)) => "Try {report.pair_name(one, other)}.\n").has(hint)
}

// `judgment` is the lines that follow "You can expect ...".
pub fn check_judgment(records: [Record], chosen: Pairs, judgment: [Str]) {
  own = records.first_where(record => record.pairs == chosen) else panic("it's lawful")
  if records.all(record => record.rank() <= own.rank()) {
    expect judgment == ["No pairing had better odds than yours."]
    return
  }

  best = best_of(records).first_where(
    record => judgment[0].starts_with("The best was {report.pair_names(record.pairs)}, for ")
  ) else panic("{judgment[0]} But that wasn't the best.")

  var chances = ""
  if best.duels_won > own.duels_won {
    chances = chances_line("winning", best.duels_won, own.duels_won, own.nights)
  } else if best.duels_drawn > own.duels_drawn {
    chances = chances_line("drawing", best.duels_drawn, own.duels_drawn, own.nights)
  }

  expect judgment[1..].join("\n") == chances
}

fn chances_line(ending: Str, best: Int, own: Int, nights: Int) -> Text {
  shown = [best, own].map(n => if 0 < 100 * n < nights { "<1" } else { "{100 * n / nights}" })
  "Its chance of {ending} the duel was {shown[0]}%, and yours was {shown[1]}%."
}

// Lists the layouts that are lawful after exactly this many more blocks have changed ward, if none
// is after fewer. A faulty ward stays so until it gains or loses a block, and a move touches two.
fn mends(draft: Layout, limit: Limit?, moves: Int) -> Set<Layout> {
  faulty = all_wards.filter(
    ward => (ward_map.range_fault(draft, ward, limit) else ward_map.shape_fault(draft, ward))
      is not none
  )
  var found = Set<Layout>()
  if faulty.size > 2 * moves { return found }
  if moves == 0 {
    _ = WardMap.accept(draft, limit) catch _ { return found }
    return Set.of([draft])
  }

  for block, from in draft.ward_of {
    for to in all_wards {
      if to == from or (faulty.first() is some(ward) and ward != from and ward != to) { continue }
      if faulty.count(ward => ward != from and ward != to) > 2 * (moves - 1) { continue }
      var layout = copy draft
      layout.ward_of[block] = to
      found.add_all(mends(layout, limit, moves - 1))
    }
  }

  found
}

// The player's lead in seats over every night, against the pairing that's worst for them.
fn sure_lead(outlook: Outlook, player: Party, layout: Layout) -> Int {
  play_out(outlook, player, WardMap.accept(layout), none)
      .map(record => record.seats_won - record.seats_lost)
      .min()
    else panic("a map has a pairing")
}

// The hinted map has to be lawful, and no other may be nearer, or as near and better.
pub fn check_mending_hint(
  outlook: Outlook,
  player: Party,
  draft: Layout,
  limit: Limit?,
  hint: Str,
) {
  hinted = samples.layout_of(hint.strip_prefix("Try map ")?.cut('.').0 else panic("it's a map"))
  moves = draft.moves_to(hinted)
  expect hint.contains("That moves {moves} block")
  for fewer in 0..moves { expect mends(draft, limit, fewer).is_empty() }

  rivals = mends(draft, limit, moves).keys()
  expect rivals.has(hinted)
  expect sure_lead(outlook, player, hinted)
    == rivals.map(layout => sure_lead(outlook, player, layout)).max()
}
