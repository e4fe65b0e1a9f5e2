import random
import ./census { Census }
import ./clerk
import ./grid { Block }
import ./samples { ladder, layout_of, limit_of, unpairable }

test "a map that's in range is kept, letters and all" {
  layout = layout_of("LLLBBB CCCAAA EEEFFF GGGHHH IIIJJJ KKKDDD")
  expect nearest_map(layout, none).layout == layout
  expect nearest_map(layout, limit_of(2, 10)).layout == layout
}

test "a crowded ward gives up a block, and the others stay as they were" {
  // A ward may have 27 to 67 households. A has 70, and would be left with 20 if it gave up a1.
  var households = [15; block_count]
  households[0] = 50
  households[1] = 10
  households[2] = 10
  mended = nearest_map(ladder(), Limit { census: Census { households }, percent: 44 })
  expect mended.layout.moves_to(ladder()) == 1 and mended.layout.ward_of[2] != 0
}

test "wards that are in range but can't be paired don't count as a map" {
  expect nearest_map(layout_of(unpairable), none).layout.moves_to(layout_of(unpairable)) == 1
}

// The draft is one way back, so the search has to find one that's as short.
test "no lawful map is nearer than the mended one" (seed: Size, percent: limit.Percent) {
  var rng = random.new(seed)
  draft = clerk.make_draft(edit rng, limit_of(seed, percent))
  var layout = copy draft.layout
  for _ in 0..6 {
    block: Block = rng.below(block_count)
    beside = rng.choice(grid.all_blocks.filter(other => grid.touches(block, other)))
    layout.ward_of[block] = layout.ward_of[beside else panic("every block has a neighbor")]
    expect layout.moves_to(nearest_map(layout, draft.limit).layout) <= layout.moves_to(draft.layout)
  }
}

test "a map is mended even if it ignored a tight limit" (seed: Size) {
  var rng = random.new(seed)
  layout = clerk.make_draft(edit rng).layout
  draft = clerk.make_draft(edit rng, limit_of(seed, 10))
  expect layout.moves_to(nearest_map(layout, draft.limit).layout) <= layout.moves_to(draft.layout)
}
