// Layouts and cities that the tests of several modules share.
import random
import ./census { Census }
import ./city { City, Party, Votes }
import ./election
import ./forecast { Outlook }
import ./grid { Block, block_count }
import ./limit { Limit }
import ./pairs { Pairs }
import ./trends { Move, Trend }
import ./ward_map { Districts, WardMap }
import ./wards { Layout }

pub fn layout_of(letters: Str) -> Layout { Layout.parse(letters) else panic("not a layout") }

// Two columns of six wards each.
pub fn ladder() -> Layout { layout_of("AAABBB CCCDDD EEEFFF GGGHHH IIIJJJ KKKLLL") }

// Each row of the city is a district.
pub fn rungs() -> Districts {
  var pairs = Pairs()
  for row in 0..6 { pairs = pairs.joining(2 * row, 2 * row + 1) }
  WardMap.accept(ladder()).districts(pairs) else panic("each row's wards are neighbors")
}

// Every ward has a lawful shape, but C, H, I and J have only three neighbors among them.
pub const unpairable = "CCCGHH LLLGGG JJLBBE KKFAEE IKFAAA IKDDDD"

// It's lawful with no limit, but its wards of 2 and 4 blocks are out of range under a tight one.
pub const uneven = "ABBCCD AEEFCD GGEFHD IGEJHH IIIJJH KKKLLL"

// Every block has ten households of each party.
pub fn level_city() -> City {
  City { blocks: [Votes { otters: 10, wrens: 10 }; block_count] }
}

pub fn trend_of(party: Party, from: Block, to: Block, fewest: Size, most: Size) -> Trend {
  Trend { party, from, to, fewest, most, lure: :tram }
}

// The city and the trends that a duel with this seed begins with.
pub fn outlook_of(seed: Int) -> Outlook {
  var rng = random.stream(seed, 0)
  city = City.generate(edit rng)
  Outlook { city, trends: trends.post(city, edit rng) }
}

// A limit for that city.
pub fn limit_of(seed: Int, percent: Int) -> Limit {
  Limit { census: Census(outlook_of(seed).city), percent }
}

// Lists every way that the night could go.
pub fn every_night(posted: [Trend]) -> List<List<Move>> {
  var nights: List<List<Move>> = [[]]
  for trend in posted {
    var longer = List<List<Move>>()
    for night in nights {
      for households in trend.fewest..=trend.most {
        longer.push(night + [Move { trend, households }])
      }
    }

    nights = longer
  }

  nights
}

// Holds an election on each pairing, and returns the mapmaker's lead in its worst one.
pub fn lead_if_nobody_moves(city: City, mapmaker: Party, map: WardMap) -> Int {
  leads = map.pairings.map(pairs => {
    seats = election.count(map.districts(pairs) else panic("it's lawful"), city)
    election.seats_won(seats, mapmaker) - election.seats_won(seats, mapmaker.rival())
  })

  leads.min() else panic("a map has a pairing")
}

// The parties have swapped places.
pub fn mirror_image(outlook: Outlook) -> Outlook {
  var mirror = copy outlook
  for edit votes in mirror.city.blocks {
    votes = Votes { otters: votes.wrens, wrens: votes.otters }
  }

  for edit trend in mirror.trends { trend.party = trend.party.rival() }
  mirror
}
