import ./changes { best_single_change }
import ./clerk
import ./samples { limit_of, outlook_of }
import ./walk

test "the search never returns a worse map than it was given" (seed: Int, party: Party, steps: u8) {
  var rng = random.new(seed)
  outlook = outlook_of(seed)
  start = clerk.make_draft(edit rng)
  improved = improve(outlook, party, start, steps, edit rng)
  expect secured_lead(outlook, party, improved) >= secured_lead(outlook, party, start)
}

test "however short the search, it does better if a hint would" (seed: Int, party: Party) {
  var rng = random.new(seed)
  outlook = outlook_of(seed)
  start = clerk.make_draft(edit rng)
  if best_single_change(outlook, party, start) is none { return }
  improved = improve(outlook, party, start, each(0, 5), edit rng)
  expect secured_lead(outlook, party, improved) > secured_lead(outlook, party, start)
}

test "under a limit, the shortest search takes a swap if no single block would gain" {
  seed = each(0..20)
  outlook = outlook_of(seed)
  var rng = random.new(0)
  start = clerk.make_draft(edit rng, limit_of(seed, 20))
  found = best_single_change(outlook, :wrens, start) else return
  expect found.change is :swap(_, _)
  expect improve(outlook, :wrens, start, 0, edit rng) == walk.relettered(found.map)
}
