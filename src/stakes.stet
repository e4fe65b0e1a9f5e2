// What the player stands to gain from each pairing of a map. Unlike the computer, which only counts
// seats, they're advised to play for the duel once an election can decide it.
import ./city { Party }
import ./election { Seat }
import ./forecast { Outlook }
import ./pairs { Pairs }
import ./strategy { Edges }
import ./trends
import ./ward_map { Districts, WardMap }

// What the player is advised to play for.
pub type Goal =
  | seats                      // in the first election, which can't end the duel
  | duel(earlier: List<Seat>)  // in the second, counting the first one's seats

// All that the advice on a pairing goes by.
pub type Stakes { pub readonly outlook: Outlook, pub readonly player: Party, goal: Goal }
  // Every night that the trends allow can be played out.
  claim trends.can_follow(@outlook.city, @outlook.trends) and @outlook.city.is_countable()

pub fn Stakes.new(take outlook: Outlook, player: Party, take goal: Goal) -> Stakes {
  proved require trends.can_follow(outlook.city, outlook.trends) and outlook.city.is_countable()

  Stakes { outlook, player, goal }
}

// The nights after which these districts' seats, with the earlier ones, would win the duel.
spec fn Stakes.winning_nights(self, earlier: [Seat], districts: Districts) -> Int {
  @outlook.mornings()
    .count(morning => election.wins_duel(earlier + election.count(districts, morning), @player))
}

// No lawful pairing of the same map would win the duel on more nights.
spec fn Stakes.wins_most_nights(self, earlier: [Seat], chosen: Districts) -> Bool {
  every pairs: Pairs {
    if chosen.map.districts(pairs) is some(other) {
      @winning_nights(earlier, other) <= @winning_nights(earlier, chosen)
    }
  }
}

// The same, if the duel is at stake.
pub spec fn Stakes.is_likeliest_to_win(self, chosen: Districts) -> Bool {
  if @goal is :duel(earlier) { @wins_most_nights(earlier, chosen) }
}

// The nights on which a pairing wins the duel, and those on which it draws it. Wins count for more,
// so the order of these fields matters.
pub data Chances { won: Int, drawn: Int }

pub Chances is Ordered

fn Stakes.chances(self, earlier: [Seat], districts: Districts) -> Chances {
  claim result.won == @winning_nights(earlier, districts)

  champions = @outlook.mornings()
    .map(morning => election.champion(earlier + election.count(districts, morning)))
  Chances {
    won: champions.count(winner => winner == @player),
    drawn: champions.count(winner => winner is none),
  }
}

// How good a pairing is. It has chances only if the duel is at stake, and they come before its
// edge, which strategy.stet explains.
pub data Merit { chances: Chances?, edge: Int }

pub fn Stakes.merit(self, districts: Districts) -> Merit {
  Merit {
    chances: if @goal is :duel(earlier) { @chances(earlier, districts) } else { none },
    edge: Edges(@outlook, @player, districts.map).total(districts.pairs),
  }
}

// Of the pairings with the most merit, returns the first that keeps most of these pairs.
pub fn Stakes.best_pairing(self, map: WardMap, so_far: Pairs) -> Districts {
  claim result.map == map and @is_likeliest_to_win(result)

  contenders = match @goal {
    :seats => map.pairings
    :duel(earlier) => @likeliest_pairings(earlier, map)
  }

  edges = Edges(@outlook, @player, map)
  made = so_far.list()
  best = contenders.max_by(
    pairs => (edges.total(pairs), pairs.list().count(pair => made.has(pair)))
  ) else panic("a map has a pairing")
  map.districts(best) else panic("a map's pairings are lawful")
}

data Choice { pairs: Pairs, chances: Chances }

// The pairings that tie for the best chances.
fn Stakes.likeliest_pairings(self, earlier: [Seat], map: WardMap) -> List<Pairs> {
  claim every pairs in result {
    if map.districts(pairs) is some(chosen) { @wins_most_nights(earlier, chosen) }
  }

  choices = map.pairings.map(pairs => {
    districts = map.districts(pairs) else panic("a map's pairings are lawful")
    Choice { pairs, chances: @chances(earlier, districts) }
  })

  best = choices.max_by(each => each.chances) else panic("a map has a pairing")

  // Chances are compared by their wins first, and every pairing is a choice.
  prove every each in choices { each.chances.won <= best.chances.won }
  prove every at, each in choices { each.pairs == map.pairings[at] }
  prove every each in choices {
    if map.districts(each.pairs) is some(districts) {
      each.chances.won == @winning_nights(earlier, districts)
    }
  }

  prove every pairs in map.pairings {
    if map.districts(pairs) is some(other) { @winning_nights(earlier, other) <= best.chances.won }
  }

  choices.filter(each => each.chances == best.chances).map(each => each.pairs)
}
