// What one line from the player may do to a duel. Only claims use these definitions.
part of duel

// Nobody has moved or voted, and no dice have been rolled. The player may have left.
spec fn stands_still(before: Duel, after: Duel) -> Bool {
  after.outlook == before.outlook
    and after.seats == before.seats
    and after.inherited == before.inherited
    and identical(after.city_dice, before.city_dice)
    and identical(after.map_dice, before.map_dice)
    and match after.phase {
      :drawing(_) => before.phase is :drawing(_)
      :pairing(turn) => before.phase is :pairing(earlier) and turn.map == earlier.map
      :interval(_, _) => after.phase == before.phase
      :over => true
    }
}

// The limit for an election in this city, as people live before the night. It's the percent that
// the player chose, or else the smallest at which a lawful map exists. If they chose none, there's
// none.
spec fn is_in_force(limit: Limit?, setup: Setup, city: City) -> Bool {
  percent = setup.limit else return limit is none
  limit is some(rule)
    and rule.census.counts(city)
    and surveyor.is_widened_as_needed(rule, Limit { census: rule.census, percent })
}

// The map was lawful under the limit in force. Households have moved as the trends said, and then
// these districts have voted. After the first election they're kept, for the second to inherit.
spec fn holds_election(before: Duel, districts: Districts, after: Duel) -> Bool {
  is_in_force(districts.map.limit, before.setup, before.outlook.city)
    and ward_map.is_lawful_map(districts.map.layout, districts.map.limit)
    and trends.could_wake_as(before.outlook.city, before.outlook.trends, after.outlook.city)
    and after.outlook.city.has_same_voters(before.outlook.city)
    and rolls_night(before, after)
    and after.seats == before.seats + election.count(districts, after.outlook.city)
    and identical(after.map_dice, before.map_dice)
    and if before.seats.is_empty() {
      after.phase is :interval(voted, _) and voted == districts
    } else {
      after.phase is :over
    }
}

// The city's dice decided how many moved, and neither the map nor the computer's dice had a say.
spec fn rolls_night(before: Duel, after: Duel) -> Bool {
  (moves, dice) = rolled_moves(before.outlook.trends, before.city_dice)
  trends.has_moved(before.outlook.city, moves, after.outlook.city)
    and identical(after.city_dice, dice)
}

// The answer has the tables for the morning's count. If that ends the duel, it goes on to the table
// and the verdict for both elections. How those are laid out is only tested.
spec fn reports_election(before: Duel, districts: Districts, after: Duel, answer: Str) -> Bool {
  morning = election.count(districts, after.outlook.city)
  evening = election.count(districts, before.outlook.city)
  answer.contains(report.returns(morning, evening))
    and answer.contains(report.seats_and_votes(morning))
    and if after.phase is :over {
      answer.ends_with(
        "BOTH ELECTIONS\n{report.seats_and_votes(after.seats)}\n{report.verdict(after.seats, after.setup.player)}"
      )
    }
}

// The votes so far put the same party ahead as the city's households do, or are level if those are.
spec fn has_same_leader(seats: [Seat], city: City) -> Bool {
  lead = seats.sum(seat => seat.votes.otters) - seats.sum(seat => seat.votes.wrens)
  seats.is_empty() or lead.sign() == city.otters_lead().sign()
}

// On level seats, the verdict's winner (`champion`) is the opening's (`champion_if_level`).
pub proof fn level_seats_end_as_foretold(duel: Duel) {
  require not duel.seats.is_empty()
  require duel.seats.count(seat => seat.winner == :otters)
    == duel.seats.count(seat => seat.winner == :wrens)

  claim every party: Party {
    election.wins_duel(duel.seats, party) == duel.outlook.city.has_fewer_voters(party)
  }

  // `wins_duel` and `has_same_leader` add up the same votes.
  prove duel.seats.sum(seat => seat.votes.of(:otters)) == duel.seats.sum(seat => seat.votes.otters)
  prove duel.seats.sum(seat => seat.votes.of(:wrens)) == duel.seats.sum(seat => seat.votes.wrens)
  prove election.wins_duel(duel.seats, :otters) == duel.outlook.city.has_fewer_voters(:otters)
  prove election.wins_duel(duel.seats, :wrens) == duel.outlook.city.has_fewer_voters(:wrens)
}

spec fn can_hand_in(duel: Duel) -> Bool {
  match duel.phase {
    :drawing(turn) => ward_map.is_lawful_map(turn.draft, turn.limit)
    :pairing(turn) => ward_map.is_pairing(turn.map.layout, turn.pairs)
    :interval(_, _) | :over => false
  }
}

// The districts are those that the two sides made. If the computer paired them, it went by nothing
// but its level, the map, and the city and trends that the player was shown.
spec fn are_agreed(duel: Duel, districts: Districts) -> Bool {
  match duel.phase {
    :drawing(turn) => {
      reply =
        computer.pair(duel.setup.level, duel.outlook, duel.setup.player.rival(), districts.map)
      districts.map.layout == turn.draft and districts.pairs == reply.pairs
    }
    :pairing(turn) => districts.map == turn.map and districts.pairs == turn.pairs
    :interval(_, _) | :over => false
  }
}

// These dice posted the trends for this city, and are kept for the night.
spec fn posts_trends(duel: Duel, city_dice: Rng) -> Bool {
  (posted, dice) = posted_trends(duel.outlook.city, city_dice)
  duel.outlook.trends == posted and identical(duel.city_dice, dice)
}

// The player has this role. An inherited draft is unchanged, and there's a lawful map that it could
// be mended into. A draft from the clerk is lawful, and goes by nothing but these dice, the limit
// and its census. If the computer drew the map, it also went by its level, any map that it
// inherited, and the city and trends that the player is shown. Nothing else has touched those dice.
spec fn begins_election(duel: Duel, role: Role, inherited: Layout?, map_dice: Rng) -> Bool {
  asked = duel.setup.limit_for(duel.outlook.city)
  duel.inherited == inherited and match role {
    :draw if inherited is some(layout) => {
      duel.phase is :drawing(turn)
        and turn.draft == layout
        and (any mended: Layout { ward_map.is_lawful_map(mended, turn.limit) })
        and identical(duel.map_dice, map_dice)
    }
    :draw => {
      (draft, dice) = clerk.draft_and_dice(map_dice, asked)
      duel.phase is :drawing(turn)
        and turn.draft == draft.layout
        and can_hand_in(duel)
        and identical(duel.map_dice, dice)
    }
    :pair => {
      (map, dice) = computers_map(
        duel.setup.level,
        duel.outlook,
        duel.setup.player.rival(),
        map_dice,
        asked,
        inherited,
      )
      duel.phase is :pairing(turn) and turn.map == map and identical(duel.map_dice, dice)
    }
  }
}

// The seed gives two separate sets of dice: one for the city and its nights, and one for the maps.
spec fn begins_duel(duel: Duel, setup: Setup) -> Bool {
  (city, city_dice) = new_city(random.stream(setup.seed, 0))
  duel.setup == setup
    and duel.seats.is_empty()
    and duel.outlook.city == city
    and posts_trends(duel, city_dice)
    and begins_election(duel, setup.first_role, none, random.stream(setup.seed, 1))
}

// A claim can't call a function that rolls dice, so these four roll a copy.
fn new_city(take dice: Rng) -> (City, Rng) {
  city = City.generate(edit dice)
  (city, dice)
}

fn posted_trends(city: City, take dice: Rng) -> (List<Trend>, Rng) {
  posted = trends.post(city, edit dice)
  (posted, dice)
}

fn rolled_moves(posted: [Trend], take dice: Rng) -> (List<Move>, Rng) {
  moves = trends.roll(posted, edit dice)
  (moves, dice)
}

fn computers_map(
  level: Level,
  outlook: Outlook,
  party: Party,
  take dice: Rng,
  asked: Limit?,
  inherited: Layout?,
) -> (WardMap, Rng) {
  map = computer.draw(level, outlook, party, edit dice, asked, inherited)
  (map, dice)
}

spec fn reverses_roles(before: Duel, after: Duel) -> Bool {
  before.phase is :interval(voted, _)
    and after.outlook.city == before.outlook.city
    and after.seats == before.seats
    and posts_trends(after, before.city_dice)
    and begins_election(
      after,
      if before.setup.first_role == :draw { :pair } else { :draw },
      if before.setup.inherits { voted.map.layout } else { none },
      before.map_dice,
    )
}

spec fn is_lawful_step(before: Duel, after: Duel, answer: Str) -> Bool {
  after.setup == before.setup
    and (stands_still(before, after)
      or (any districts: Districts {
        are_agreed(before, districts)
          and holds_election(before, districts, after)
          and reports_election(before, districts, after, answer)
      })
      or reverses_roles(before, after))
}

// Which step a command takes. What it does to a draft or a pairing is only tested.
spec fn obeys(before: Duel, order: Command, after: Duel) -> Bool {
  has_voted = after.seats.size > before.seats.size

  // A lawful map or pairing is never refused, and nothing but `done` hands it in.
  has_voted == (order is :keyword(:done) and can_hand_in(before))
    // Only `quit` ends the duel early.
    and (if after.phase is :over and before.phase is not :over {
      order is :keyword(:quit) or has_voted
    })
    // Asking to see something changes nothing, not even what `undo` will take back.
    and (if order is :keyword(:show | :census | :help | :rules | :hint | :test | :options) {
      identical(after, before)
    })
    // Enter and `done` go on to the second election, and nothing else does.
    and (if before.phase is :interval(_, _) and order is not :keyword(:quit) {
      if order is :blank | :keyword(:done) {
        reverses_roles(before, after)
      } else {
        identical(after, before)
      }
    })
}

fn command_on(line: Str) -> Command? {
  command.parse(line) catch _ { return none }
}
