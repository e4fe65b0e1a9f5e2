// The trends that are posted before a map is drawn, and the night in which households follow them.
import random { Rng }
import ./city { City, Party }
import ./grid { Block, all_blocks }

pub table Lure | text: Str {
  flats        | "new flats"
  tram         | "the tram stop"
  rents        | "lower rents"
  school       | "a good school"
  market       | "the night market"
  gardens      | "garden plots"
  jobs         | "work at the mill"
}

// Some of a party's households will move. Each number from `fewest` to `most` is equally likely.
pub data Trend { party: Party, from: Block, to: Block, fewest: Size, most: Size, lure: Lure }
  where fewest <= most

const trends_per_party = 2

// The most of a party's households that a trend could take from a block.
pub spec fn most_leaving(trend: Trend, party: Party, block: Block) -> Int {
  if trend.party == party and trend.from == block { trend.most } else { 0 }
}

// Even if they all do their utmost, the trends take no more households from a block than it has.
pub spec fn can_follow(city: City, trends: [Trend]) -> Bool {
  every block: Block {
    every party: Party {
      trends.sum(trend => most_leaving(trend, party, block)) <= city.blocks[block].of(party)
    }
  }
}

// Posts a night's trends, listed by party. No two of them name the same block.
pub fn post(city: City, edit rng: Rng) -> List<Trend> {
  claim can_follow(city, result)

  // Whoever goes first has more blocks to choose from, so a coin decides that.
  first: Party = if rng.chance(0.5) { :otters } else { :wrens }
  var trends = List<Trend>(), unused = copy all_blocks
  for turn, lure in rng.sample(Lure.all, 2 * trends_per_party) {
    // Each trend takes from a block that no earlier one has drawn on.
    invariant can_follow(city, trends)
    invariant every block in unused {
      every party: Party { trends.sum(trend => most_leaving(trend, party, block)) == 0 }
    }

    party = if turn < trends_per_party { first } else { first.rival() }

    // People leave the blocks where their party is crowded, and go far enough to change district.
    crowded = unused.sorted_by(block => -city.blocks[block].of(party))
    from = crowded[rng.below(10)]
    to = rng.choice(unused.filter(block => 2 <= grid.distance(from, block) <= 4))
      else panic("every block has at least 12 others at that distance")
    unused.retain(block => block != from and block != to)

    most = min(rng.between(6, 9), city.blocks[from].of(party))
    trends.push(Trend { party, from, to, fewest: max(most - rng.between(4, 6), 0), most, lure })
  }

  trends.sorted_by(trend => Int(trend.party))
}

// How many households followed a trend.
pub data Move { trend: Trend, households: Size }

// There's one move for each trend, and it's in that trend's range.
pub spec fn follows(moves: [Move], trends: [Trend]) -> Bool {
  moves.size == trends.size and every i, move in moves {
    move.trend == trends[i] and trends[i].fewest <= move.households <= trends[i].most
  }
}

pub fn roll(trends: [Trend], edit rng: Rng) -> List<Move> {
  claim follows(result, trends)

  trends.map(trend => Move { trend, households: rng.between(trend.fewest, trend.most) })
}

// Lists each way that the night could go. They're all equally likely.
pub fn all_nights(trends: [Trend]) -> List<List<Move>> {
  claim every moves: List<Move> { result.has(moves) == follows(moves, trends) }

  trend = trends.last() else return [[]]
  starts = all_nights(trends[..trends.size - 1])
  var nights = List<List<Move>>()
  for households in trend.fewest..trend.most + 1 {
    invariant every moves: List<Move> {
      nights.has(moves)
        == (follows(moves, trends) and moves[trends.size - 1].households < households)
    }

    longer = starts.map(moves => moves + [Move { trend, households }])
    prove every moves: List<Move> {
      if follows(moves, trends) and moves[trends.size - 1].households == households {
        longer.has(moves)
      }
    } by {
      prove follows(moves[..trends.size - 1], trends[..trends.size - 1])
    }

    nights.append(longer)
  }

  nights
}

// Returns how many of a party's households a move brings to a block, less those that it takes away.
pub spec fn arrivals(move: Move, party: Party, block: Block) -> Int {
  if move.trend.party != party { return 0 }
  (if move.trend.to == block { move.households } else { 0 })
    - (if move.trend.from == block { move.households } else { 0 })
}

// Each trend has moved a number of households in its range, and nobody else has moved.
pub spec fn could_wake_as(city: City, trends: [Trend], morning: City) -> Bool {
  any moves: List<Move> { follows(moves, trends) and has_moved(city, moves, morning) }
}

pub spec fn has_moved(city: City, moves: [Move], morning: City) -> Bool {
  every block: Block {
    every party: Party {
      morning.blocks[block].of(party)
        == city.blocks[block].of(party) + moves.sum(move => arrivals(move, party, block))
    }
  }
}

pub spec fn departures(move: Move, party: Party, block: Block) -> Int {
  if move.trend.party == party and move.trend.from == block { move.households } else { 0 }
}

// Returns the city as it is in the morning.
pub fn after_moves(city: City, moves: [Move]) -> City {
  // Only households that are there can leave, so no block's count ever goes below zero.
  proved require every block: Block {
    every party: Party {
      moves.sum(move => departures(move, party, block)) <= city.blocks[block].of(party)
    }
  }

  proved require city.is_countable()
  claim never panics

  // Moving never adds or loses a voter of either party.
  claim result.blocks.sum(votes => votes.otters) == city.blocks.sum(votes => votes.otters)
  claim result.blocks.sum(votes => votes.wrens) == city.blocks.sum(votes => votes.wrens)

  // Nobody else moves.
  claim has_moved(city, moves, result)

  var morning = city
  for at, move in moves {
    invariant morning.blocks.sum(votes => votes.otters) == city.blocks.sum(votes => votes.otters)
    invariant morning.blocks.sum(votes => votes.wrens) == city.blocks.sum(votes => votes.wrens)
    invariant every block: Block {
      every party: Party {
        morning.blocks[block].of(party)
          >= city.blocks[block].of(party) - moves[..at].sum(each => departures(each, party, block))
      }
    }

    // The moves so far take no more from this block than the whole night's do.
    prove moves[..at + 1].sum(each => departures(each, move.trend.party, move.trend.from))
      <= moves.sum(each => departures(each, move.trend.party, move.trend.from))

    // So this move's households are still there.
    prove move.households <= morning.blocks[move.trend.from].of(move.trend.party)
    morning.blocks[move.trend.from].add(move.trend.party, -move.households)
    prove morning.blocks[move.trend.to].otters <= morning.blocks.sum(votes => votes.otters)
    prove morning.blocks[move.trend.to].wrens <= morning.blocks.sum(votes => votes.wrens)
    morning.blocks[move.trend.to].add(move.trend.party, move.households)
  }

  morning
}
