import random
import ./clerk
import ./grid
import ./samples { limit_of, outlook_of }

test "a suggested change is one block, and is an improvement" (seed: Int, party: Party) {
  var rng = random.new(seed)
  outlook = outlook_of(seed)
  map = clerk.make_draft(edit rng)
  found = best_single_change(outlook, party, map) else return
  :assign(block, ward) = found.change else panic("there are no swaps without a limit")
  var expected = copy map.layout
  expected.ward_of[block] = ward
  expect found.map.layout == expected
  expect secured_lead(outlook, party, found.map) > secured_lead(outlook, party, map)
}

test "under a limit, no block or swap does better than the suggested change" (
  seed: Int,
  party: Party,
) {
  outlook = outlook_of(seed)
  var rng = random.new(seed)
  map = clerk.make_draft(edit rng, limit_of(seed, each(10, 30)))
  var layouts = List<Layout>()
  for block in grid.all_blocks {
    for other in grid.all_blocks {
      var layout = copy map.layout
      layout.ward_of[block] = map.layout.ward_of[other]
      layouts.push_unique(layout)
      layout.ward_of[other] = map.layout.ward_of[block]
      layouts.push_unique(layout)
    }
  }

  suggested = best_single_change(outlook, party, map)?.map else map
  expect layouts.has(suggested.layout) and suggested.limit == map.limit
  for layout in layouts {
    rival = WardMap.accept(layout, map.limit) catch _ { continue }
    expect secured_lead(outlook, party, rival) <= secured_lead(outlook, party, suggested)
  }
}
