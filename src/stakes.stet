// What the player stands to gain from each pairing of a map. Unlike the computer, which only counts
// seats, they're advised to play for the duel once an election can decide it.
import ./city { Party }
import ./election { Seat }
import ./forecast { Outlook }
import ./pairs { Pairs }
import ./strategy { Edges }
import ./trends
import ./ward_map { Districts, WardMap }

// The nights on which a pairing wins the duel, those on which it draws it, and its total edge in
// seats. The better pairing has the larger merit, so the order of these fields matters.
pub data Merit { duels_won: Int, duels_drawn: Int, edge: Int }

pub Merit is Ordered

// The nights after which these districts' seats, with the earlier ones, would win the duel.
pub spec fn winning_nights(
  outlook: Outlook,
  player: Party,
  earlier: [Seat],
  districts: Districts,
) -> Int {
  outlook.mornings()
    .count(morning => election.wins_duel(earlier + election.count(districts, morning), player))
}

// No lawful pairing of the same map would win the duel on more nights.
pub spec fn is_likeliest_to_win(
  outlook: Outlook,
  player: Party,
  earlier: [Seat],
  chosen: Districts,
) -> Bool {
  every pairs: Pairs {
    if chosen.map.districts(pairs) is some(other) {
      winning_nights(outlook, player, earlier, other)
        <= winning_nights(outlook, player, earlier, chosen)
    }
  }
}

// `earlier` has the first election's seats. If there are none yet, no night can end the duel, and
// so only the edge counts.
pub fn merit(outlook: Outlook, player: Party, earlier: [Seat], districts: Districts) -> Merit {
  proved require trends.can_follow(outlook.city, outlook.trends) and outlook.city.is_countable()
  claim if not earlier.is_empty() {
    result.duels_won == winning_nights(outlook, player, earlier, districts)
  }

  edge = Edges(outlook, player, districts.map).total(districts.pairs)
  if earlier.is_empty() { return Merit { duels_won: 0, duels_drawn: 0, edge } }

  champions = outlook.mornings()
    .map(morning => election.champion(earlier + election.count(districts, morning)))
  Merit {
    duels_won: champions.count(winner => winner == player),
    duels_drawn: champions.count(winner => winner is none),
    edge,
  }
}

data Choice { districts: Districts, merit: Merit }

// Of the pairings with the most merit, returns the first that keeps most of these pairs.
pub fn best_pairing(
  outlook: Outlook,
  player: Party,
  earlier: [Seat],
  map: WardMap,
  so_far: Pairs,
) -> Districts {
  proved require trends.can_follow(outlook.city, outlook.trends) and outlook.city.is_countable()
  claim result.map == map
  claim if not earlier.is_empty() { is_likeliest_to_win(outlook, player, earlier, result) }

  made = so_far.list()
  choices = map.pairings.map(pairs => {
    districts = map.districts(pairs) else panic("a map's pairings are lawful")
    Choice { districts, merit: merit(outlook, player, earlier, districts) }
  })

  best = choices.max_by(
    each => (each.merit, each.districts.pairs.list().count(pair => made.has(pair)))
  ) else panic("a map has a pairing")

  // Every pairing is a choice, and merits are compared by their wins first.
  prove every each in choices { each.merit.duels_won <= best.merit.duels_won }
  prove every at, each in choices {
    each.districts.map == map and each.districts.pairs == map.pairings[at]
  }

  prove every each in choices {
    if not earlier.is_empty() {
      each.merit.duels_won == winning_nights(outlook, player, earlier, each.districts)
    }
  }

  best.districts
}
