import random
import ./census { Census }
import ./clerk
import ./grid { Block }
import ./samples { ladder, layout_of, limit_of, outlook_of, unpairable }
import ./surveyor
import ./trends

test "a map that's in range is kept, letters and all" {
  layout = layout_of("LLLBBB CCCAAA EEEFFF GGGHHH IIIJJJ KKKDDD")
  expect blind_mend_for_computer(layout, none).layout == layout
  expect blind_mend_for_computer(layout, limit_of(2, 10)).layout == layout
}

test "a crowded ward gives up a block, and the others stay as they were" {
  // A ward may have 27 to 67 households. A has 70, and would be left with 20 if it gave up a1.
  var households = [15; block_count]
  households[0] = 50
  households[1] = 10
  households[2] = 10
  mended = blind_mend_for_computer(ladder(), Limit { census: Census { households }, percent: 44 })
  expect mended.layout.moves_to(ladder()) == 1 and mended.layout.ward_of[2] != 0
}

test "wards that are in range but can't be paired don't count as a map" {
  expect blind_mend_for_computer(layout_of(unpairable), none).layout.moves_to(layout_of(unpairable))
    == 1
}

// The referee compares mends with every map that's as near, in coach.tests.
test "a mend moves no more blocks than going back to a lawful draft would" (
  seed: Size,
  percent: limit.Percent,
) {
  var rng = random.new(seed)
  draft = clerk.make_draft(edit rng, limit_of(seed, percent))
  var layout = copy draft.layout
  for _ in 0..6 {
    block: Block = rng.below(block_count)
    beside = rng.choice(grid.all_blocks.filter(other => grid.touches(block, other)))
    layout.ward_of[block] = layout.ward_of[beside else panic("every block has a neighbor")]
    expect layout.moves_to(blind_mend_for_computer(layout, draft.limit).layout)
      <= layout.moves_to(draft.layout)
  }
}

test "a map is mended even if it ignored a tight limit" (seed: Size) {
  var rng = random.new(seed)
  layout = clerk.make_draft(edit rng).layout
  draft = clerk.make_draft(edit rng, limit_of(seed, 10))
  expect layout.moves_to(blind_mend_for_computer(layout, draft.limit).layout)
    <= layout.moves_to(draft.layout)
}

// These mends are too long for the referee. Turned around, the city is searched in another order,
// so a map that was overlooked one way would turn up in the other.
test "the best mend is as near and as good with the city upside down" (
  seed: Size,
  percent: limit.Percent,
) {
  set_time_limit(120s)
  var rng = random.new(seed)
  draft = clerk.make_draft(edit rng).layout
  outlook = outlook_of(seed)
  rule = surveyor.tightest_map(limit_of(seed, percent)).limit else panic("it was asked for")

  var turned = copy outlook, turned_draft = copy draft
  turned.city.blocks.reverse()
  turned_draft.ward_of.reverse()
  for edit trend in turned.trends {
    trend = trends.Trend { ..trend, from: 35 - trend.from, to: 35 - trend.to }
  }

  mend = best_mend_for_player(outlook, :otters, draft, rule)
  turned_mend = best_mend_for_player(turned, :otters, turned_draft, Limit {
    ..rule,
    census: Census(turned.city),
  })

  expect draft.moves_to(mend.layout) == turned_draft.moves_to(turned_mend.layout)
  expect secured_lead(outlook, :otters, mend) == secured_lead(turned, :otters, turned_mend)
}
