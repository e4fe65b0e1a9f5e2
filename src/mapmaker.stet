// The computer's search for a better map. Each step shifts a border, and the new map is judged by
// the pairing that the other side would do best to answer it with.
import random { Rng }
import ./changes { can_gain, is_better }
import ./city { Party }
import ./forecast { Outlook }
import ./strategy { secured_lead }
import ./walk
import ./ward_map { WardMap }

// The search starts out willing to lose about this many seats in a step. From 0.15 to 0.6 did about
// as well as each other in trials.
const first_temperature = 0.3

// Apart from its letters, the map is better than the draft, or else it's a draft that no single
// change would improve.
pub spec fn improves_on(outlook: Outlook, mapmaker: Party, draft: WardMap, map: WardMap) -> Bool {
  any found: WardMap {
    map == walk.relettered(found)
      and (is_better(outlook, mapmaker, found, draft)
        or (found == draft and not can_gain(outlook, mapmaker, draft)))
  }
}

// Returns the best map that simulated annealing finds in this many steps from `start`. Early on it
// often accepts a worse map, to get out of a dead end, and by the end it hardly ever does. If it
// finds nothing better than `start`, this falls back on the best single change.
pub fn improve(
  outlook: Outlook,
  mapmaker: Party,
  start: WardMap,
  steps: Size,
  edit rng: Rng,
) -> WardMap {
  claim improves_on(outlook, mapmaker, start, result)
  claim result.limit == start.limit

  var current = start, current_lead = secured_lead(outlook, mapmaker, start)
  var best = start, best_lead = current_lead
  for step in 0..steps {
    invariant identical(best_lead, secured_lead(outlook, mapmaker, best))
    invariant best == start or is_better(outlook, mapmaker, best, start)
    invariant current.limit == start.limit and best.limit == start.limit

    candidate = walk.nearby_map(current, edit rng) else continue
    lead = secured_lead(outlook, mapmaker, candidate)
    temperature = first_temperature * F64(steps - step) / F64(steps)
    if lead < current_lead and not rng.chance(((lead - current_lead) / temperature).exp()) {
      continue
    }

    if lead > best_lead {
      best = candidate
      best_lead = lead
    }

    current = candidate
    current_lead = lead
  }

  // A short search can wander past a gain that was one change from where it began.
  if best == start and changes.best_single_change(outlook, mapmaker, start) is some(found) {
    best = found.map
  }

  walk.relettered(best)
}
