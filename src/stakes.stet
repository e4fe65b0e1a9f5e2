// What the player stands to gain from each pairing of a map. Unlike the computer, who only counts
// seats, they're advised to play for the duel once an election can decide it.
import ./city { Party }
import ./election { Seat }
import ./forecast { Outlook }
import ./pairs { Pairs }
import ./strategy { Worth }
import ./trends
import ./ward_map { Districts, WardMap }

// The nights on which a pairing wins the duel, those on which it draws it, and its total edge in
// seats. The better pairing has the larger merit, so the order of these fields matters.
pub data Merit { duels_won: Int, duels_drawn: Int, edge: Int }

pub Merit is Ordered

// `earlier` has the first election's seats. If there are none yet, no night can end the duel, and
// so only the edge counts.
pub fn merit(outlook: Outlook, player: Party, earlier: [Seat], districts: Districts) -> Merit {
  proved require trends.can_follow(outlook.city, outlook.trends) and outlook.city.is_countable()

  edge = Worth.expected(outlook, player, districts.map).total(districts.pairs)
  if earlier.is_empty() { return Merit { duels_won: 0, duels_drawn: 0, edge } }

  champions = outlook.mornings()
    .map(morning => election.champion(earlier + election.count(districts, morning)))
  Merit {
    duels_won: champions.count(winner => winner == player),
    duels_drawn: champions.count(winner => winner is none),
    edge,
  }
}

// Of the pairings with the most merit, returns the first that keeps most of these pairs.
pub fn best_pairing(
  outlook: Outlook,
  player: Party,
  earlier: [Seat],
  map: WardMap,
  so_far: Pairs,
) -> Districts {
  proved require trends.can_follow(outlook.city, outlook.trends) and outlook.city.is_countable()

  made = so_far.list()
  choices =
    map.pairings.map(pairs => map.districts(pairs) else panic("a map's pairings are lawful"))
  choices.max_by(
    each => (merit(outlook, player, earlier, each), each.pairs.list().count(pair => made.has(pair)))
  ) else panic("a map has a pairing")
}
