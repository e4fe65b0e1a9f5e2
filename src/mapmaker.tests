import ./census { Census }
import ./changes { best_single_change }
import ./clerk
import ./samples { limit_of, outlook_of }
import ./trends
import ./walk

test "the search never returns a worse map than it was given" (seed: Int, party: Party, steps: u8) {
  var rng = random.new(seed)
  outlook = outlook_of(seed)
  start = clerk.make_draft(edit rng)
  improved = improve(outlook, party, start, steps, edit rng)
  expect secured_lead(outlook, party, improved) >= secured_lead(outlook, party, start)
}

test "however short the search, it does better if a hint would" (seed: Int, party: Party) {
  var rng = random.new(seed)
  outlook = outlook_of(seed)
  start = clerk.make_draft(edit rng)
  if best_single_change(outlook, party, start) is none { return }
  improved = improve(outlook, party, start, each(0, 5), edit rng)
  expect secured_lead(outlook, party, improved) > secured_lead(outlook, party, start)
}

test "under a limit, the shortest search takes a swap if no single block would gain" {
  seed = each(0..20)
  outlook = outlook_of(seed)
  var rng = random.new(0)
  start = clerk.make_draft(edit rng, limit_of(seed, 20))
  found = best_single_change(outlook, :wrens, start) else return
  expect found.change is :swap(_, _)
  expect improve(outlook, :wrens, start, 0, edit rng) == walk.relettered(found.map)
}

// These mends are too long for the referee. Turned around, the city is searched in another order,
// so a map that was overlooked one way would turn up in the other.
test "the best mend is as near and as good with the city upside down" (
  seed: Size,
  percent: limit.Percent,
) {
  set_time_limit(120s)
  var rng = random.new(seed)
  draft = clerk.make_draft(edit rng).layout
  outlook = outlook_of(seed)
  rule = surveyor.tightest_map(limit_of(seed, percent)).limit else panic("it was asked for")

  var turned = copy outlook, turned_draft = copy draft
  turned.city.blocks.reverse()
  turned_draft.ward_of.reverse()
  for edit trend in turned.trends {
    trend = trends.Trend { ..trend, from: 35 - trend.from, to: 35 - trend.to }
  }

  mend = best_mend(outlook, :otters, draft, rule)
  turned_mend =
    best_mend(turned, :otters, turned_draft, Limit { ..rule, census: Census(turned.city) })
  expect draft.moves_to(mend.layout) == turned_draft.moves_to(turned_mend.layout)
  expect secured_lead(outlook, :otters, mend) == secured_lead(turned, :otters, turned_mend)
}
