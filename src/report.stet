// The tables that describe the trends, the prospects and the results.
import ./census { Census }
import ./city { City, Party }
import ./election { Seat }
import ./forecast { Forecast, Outlook }
import ./grid { block_name }
import ./limit { Limit }
import ./pairs { Pairs }
import ./picture { signed }
import ./trends { Move, Trend }
import ./ward_map { WardMap }
import ./wards { Layout, Ward, all_wards, ward_name }

pub fn pair_name(one: Ward, other: Ward) -> Text { "{ward_name(one)}{ward_name(other)}" }

pub fn pair_names(pairs: Pairs) -> Text {
  pairs.list().map(((one, other)) => pair_name(one, other)).join(" ")
}

fn right(text: Str, width: Size) -> Text { text.pad_start(width) }

fn percent(part: Int, whole: Int) -> Text { "{(100.0 * F64(part) / F64(whole)).to_fixed(1)}%" }

fn route(trend: Trend) -> Text { "{block_name(trend.from)} → {block_name(trend.to)}" }

pub fn posted_trends(trends: [Trend]) -> Text {
  var text = "Tonight's trends:\n"
  for trend in trends {
    text.add("  {route(trend)}  {trend.fewest} to {trend.most} {trend.party.singular} households, ")
    text.add("for {trend.lure.text}\n")
  }

  text
}

// `asked` is the percent that the player chose.
pub fn posted_limit(asked: Int, limit: Limit) -> Text {
  range =
    "Each ward must have {limit.fewest()} to {limit.most()} households (within {limit.percent}%).\n"
  if limit.percent == asked { return range }
  "No map can be drawn within {asked}%, so the limit is wider for this election.\n{range}"
}

pub fn overnight(moves: [Move]) -> Text {
  var text = "Overnight, the moving vans are out:\n"
  for move in moves {
    noun = if move.households == 1 { "household" } else { "households" }
    text.add("  {route(move.trend)}  {move.households} {move.trend.party.singular} {noun}\n")
  }

  text
}

fn leads(forecast: Forecast) -> Text {
  var morning = signed(forecast.lowest_lead)
  if forecast.highest_lead > forecast.lowest_lead {
    morning.add("..{signed(forecast.highest_lead)}")
  }

  right(signed(forecast.lead_today), 5) + right(morning, 9)
}

// Only a certainty is 100%, and only an impossibility is 0%.
pub fn chance(nights: Int, all_nights: Int) -> Text {
  whole_percent = 100 * nights / all_nights
  if whole_percent == 0 and nights > 0 { "<1%" } else { "{whole_percent}%" }
}

// The city while its wards are being drawn. Under a limit, their households take the room that
// "Ward" had in the heading, as the widest leads only just fit in 80 columns.
pub fn ward_board(outlook: Outlook, viewer: Party, layout: Layout, limit: Limit?) -> Text {
  heading = if limit is none { "Ward Blocks" } else { "Blocks Homes" }
  var panel: List<Text> = ["{heading} Lead  Morning"]
  for ward in all_wards {
    blocks = "{layout.blocks_of(ward).size}"
    size = if limit is some(rule) {
      right(blocks, 5) + right("{rule.census.in_ward(layout, ward)}", 6)
    } else {
      right(blocks, 10)
    }

    panel.push("{ward_name(ward)}{size}{leads(outlook.forecast(viewer, layout, ward, ward))}")
  }

  picture.draw(outlook, viewer, layout, Pairs(), panel)
}

pub const prospects_heading = "    Lead  Morning   Win"

// One line about a district, or about a single ward if it's named twice.
pub fn prospects(outlook: Outlook, viewer: Party, layout: Layout, one: Ward, other: Ward) -> Text {
  forecast = outlook.forecast(viewer, layout, one, other)
  if one == other { return "{ward_name(one)}  {leads(forecast)}" }
  win = chance(forecast.nights_won, forecast.nights)
  "{pair_name(one, other)} {leads(forecast)}{right(win, 6)}"
}

// The city while its wards are being paired. The districts are listed before the single wards.
pub fn district_board(outlook: Outlook, viewer: Party, layout: Layout, pairs: Pairs) -> Text {
  var panel: List<Text> = [prospects_heading]
  for (one, other) in pairs.list() + pairs.singles().map(ward => (ward, ward)) {
    panel.push(prospects(outlook, viewer, layout, one, other))
  }

  picture.draw(outlook, viewer, layout, pairs, panel)
}

// The households of each block, each ward, and each district that has been made.
pub fn census_board(census: Census, layout: Layout, pairs: Pairs) -> Text {
  var panel: List<Text> = ["Ward  Households"]
  for ward in all_wards {
    panel.push("{ward_name(ward)}{right("{census.in_ward(layout, ward)}", 15)}")
  }

  var text = picture.draw_census(census, layout, pairs, panel)
  if not pairs.list().is_empty() { text.add("\nDistrict  Households\n") }
  for (one, other) in pairs.list() {
    households = census.in_ward(layout, one) + census.in_ward(layout, other)
    text.add("{pair_name(one, other)}{right("{households}", 18)}\n")
  }

  text
}

fn holder(seat: Seat) -> Str { seat.winner?.title else "vacant" }

// `evening` has the same districts, as they'd have voted if nobody had moved.
pub fn returns(seats: [Seat], evening: [Seat]) -> Text {
  var text = "District  Otters  Wrens  Seat\n"
  for i, seat in seats {
    text.add("{pair_name(seat.one, seat.other)}{right("{seat.votes.otters}", 14)}")
    text.add("{right("{seat.votes.wrens}", 7)}  {holder(seat)}")
    if seat.winner != evening[i].winner {
      text.add(
        if evening[i].winner is some(leader) {
          " (the {leader.title} led last night)"
        } else {
          " (it was tied last night)"
        }
      )
    }

    text.add("\n")
  }

  text
}

// Names the wards that have drifted out of the range that the map kept. It's empty with no limit.
pub fn drift(map: WardMap, morning: City) -> Text {
  limit = map.limit else return ""
  census = Census(morning)
  outside = all_wards.filter_map(ward => {
    households = census.in_ward(map.layout, ward)
    if limit.allows(households) { none } else { "{ward_name(ward)} {households}" }
  })

  if outside.is_empty() { return "Every ward is still within the limit.\n" }
  "Outside the limit by morning: {outside.join(", ")}.\n"
}

pub fn seats_and_votes(seats: [Seat]) -> Text {
  all_votes = seats.sum(seat => seat.votes.total())
  var text = "               Votes       Seats  Proportional  Wasted votes\n"
  for party in Party.all {
    votes = election.votes_won(seats, party)
    won = election.seats_won(seats, party)
    text.add(party.title.pad_end(7))
    text.add(right("{votes}", 6) + right(percent(votes, all_votes), 7))
    text.add(right("{won}", 5) + right(percent(won, seats.size), 7))
    text.add(right("{(F64(seats.size * votes) / F64(all_votes)).to_fixed(1)} seats", 14))
    text.add(right("{election.wasted_votes(seats, party)}", 14) + "\n")
  }

  vacant = seats.count(seat => seat.winner is none)
  if vacant > 0 {
    text.add("Vacant{right("{vacant}", 19)}{right(percent(vacant, seats.size), 7)}\n")
  }

  text
}

pub fn tie_break(city: City) -> Text {
  winner =
    election.champion_if_level(city) else return "If the seats end level, the duel is drawn.\n"
  "If the seats end level, the {winner.title} win, as they have fewer voters.\n"
}

pub fn verdict(seats: [Seat], player: Party) -> Text {
  winner = election.champion(seats) else return "The duel is drawn, in both seats and votes.\n"
  won = election.seats_won(seats, winner)
  lost = election.seats_won(seats, winner.rival())
  who = if winner == player { "You win" } else { "The {winner.title} win" }
  how = if won == lost { ", by needing fewer votes" } else { "" }
  "{who} the duel, {won.with_noun("seat", "seats")} to {lost}{how}.\n"
}
