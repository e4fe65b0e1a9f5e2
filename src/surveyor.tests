import random
import ./census { Census }
import ./clerk
import ./samples { layout_of, limit_of, unpairable }

// Shares 12,000 households among each ward's blocks at random, so that these wards are exactly
// equal, and other shapes hardly ever are.
fn balanced_for(layout: Layout, seed: Int) -> Census {
  var rng = random.new(seed), households = [0; block_count]
  for ward in wards.all_wards {
    blocks = layout.blocks_of(ward)
    for block in blocks[1..] { households[block] = rng.between(1, 3999) }
    households[blocks[0]] = 12_000 - blocks.sum(block => households[block])
  }

  Census { households }
}

test "a limit that some map keeps isn't widened, however few maps do" (seed: Int) {
  var rng = random.new(seed)
  exact = Limit { census: balanced_for(clerk.make_draft(edit rng).layout, seed), percent: 0 }
  expect tightest_map(exact).limit == exact
}

test "wards that are in range but can't be paired don't count as a map" {
  exact = Limit { census: balanced_for(layout_of(unpairable), 1), percent: 0 }
  expect tightest_map(exact).limit is some(limit) and limit.percent > 0
}

test "a new city needs no wider limit" (seed: Size) {
  asked = limit_of(seed, each(20, 50))
  expect tightest_map(asked).limit == asked
}

test "the limit is widened just enough, even past 50%" {
  // An equal share is 50. The crowded block's ward has at least 90 households, which is 80% more.
  (crowded, percent) = each((0, 10), (35, 79), (35, 80))
  var households = [15; block_count]
  households[crowded] = 75
  census = Census { households }
  expect tightest_map(Limit { census, percent }).limit == Limit { census, percent: 80 }
}
