import ./city { Votes }
import ./samples { level_city, trend_of }

test "households move from one block to the other" {
  move = Move { trend: trend_of(:wrens, 0, 35, 1, 10), households: 10 }
  var expected = level_city()
  expected.blocks[0] = Votes { otters: 10, wrens: 0 }
  expected.blocks[35] = Votes { otters: 10, wrens: 20 }
  expect after_moves(level_city(), [move]) == expected
}

test "each number in a trend's range comes up about as often" {
  var rng = random.new(1)
  moves = roll(List.filled(4000, trend_of(:otters, 0, 2, 3, 6)), edit rng)
  for households in 3..=6 {
    expect 900 < moves.count(move => move.households == households) < 1100
  }
}

test "night after night, trends name different blocks and households that exist" (seed: Int) {
  var rng = random.new(seed)
  var city = City.generate(edit rng)
  for _ in 0..5 {
    trends = post(city, edit rng)
    expect trends.map(trend => trend.party) == [:otters, :otters, :wrens, :wrens]
    expect Set.of(trends.map(trend => trend.from) + trends.map(trend => trend.to)).size == 8
    for trend in trends {
      expect trend.fewest < trend.most <= city.blocks[trend.from].of(trend.party)
    }

    city = after_moves(city, roll(trends, edit rng))
  }
}

test "trends make do with a city that's nearly empty" (seed: Int) {
  var rng = random.new(seed)
  city = City { blocks: [Votes { otters: each(0, 1, 5), wrens: 1 }; grid.block_count] }
  trends = post(city, edit rng)
  expect trends.all(trend => trend.most == city.blocks[trend.from].of(trend.party))

  busiest_night = trends.map(trend => Move { trend, households: trend.most })
  expect after_moves(city, busiest_night).votes() == city.votes()
}

test "the last trend has somewhere to go, whichever blocks the others took" {
  taken = 2 * (2 * trends_per_party - 1)
  for from in all_blocks {
    expect all_blocks.count(to => 2 <= grid.distance(from, to) <= 4) > taken
  }
}
