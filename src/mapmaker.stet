// Drawing maps by local search. Each step shifts a border, and the new map is judged by the pairing
// that the other side would do best to answer it with.
import random { Rng }
import ./city { Party }
import ./forecast { Outlook }
import ./grid { Block, block_count }
import ./limit { Limit }
import ./mender
import ./strategy
import ./surveyor
import ./walk
import ./ward_map { WardMap, is_lawful_map }
import ./wards { Layout, Ward, ward_count }

// The search starts out willing to lose about this many seats in a step. From 0.15 to 0.6 did about
// as well as each other in trials.
const first_temperature = 0.3

// Returns an earlier election's map, mended if it's out of range now. The limit is widened only as
// it would be for a new map, and never to spare this one.
pub fn mended_map(inherited: Layout, asked: Limit?) -> WardMap {
  claim surveyor.has_limit_asked(result, asked)
  claim if is_lawful_map(inherited, result.limit) { result.layout == inherited }

  limit = if asked is some(wanted) { surveyor.tightest_map(wanted).limit } else { none }
  mender.nearest_map(inherited, limit)
}

// Of the nearest lawful maps, returns the first that secures the largest lead. This is advice for
// the player. The computer starts from `mended_map`, which takes no notice of the parties.
pub fn best_mend(outlook: Outlook, mapmaker: Party, draft: Layout, limit: Limit?) -> WardMap {
  claim result.limit == limit

  mends = mender.nearest_maps(draft, limit, wants_all: true)
  mends.max_by(map => strategy.secured_lead(outlook, mapmaker, map))
    else panic("there's always a mend")
}

// The smallest changes to a map, which are those that a hint suggests.
pub type Change = assign(Block, Ward) | swap(Block, Block)

// Under a limit a single block can seldom move lawfully, so a swap counts as a change too. Its
// blocks are named in reading order.
spec fn counts_as_change(change: Change, limit: Limit?) -> Bool {
  match change {
    :assign(_, _) => true
    :swap(one, other) => limit is not none and one < other
  }
}

fn all_changes(limit: Limit?) -> List<Change> {
  claim every change: Change { result.has(change) == counts_as_change(change, limit) }

  var changes = List<Change>()
  for block in 0..block_count {
    for ward in 0..ward_count {
      invariant every change: Change {
        changes.has(change)
          == (change is :assign(b, w) and (b < block or (b == block and w < ward)))
      }

      changes.push(:assign(block, ward))
    }
  }

  if limit is none { return changes }
  for one in 0..block_count {
    for other in one + 1..block_count {
      invariant every change: Change {
        changes.has(change)
          == if change is :swap(a, b) {
            a < b and (a < one or (a == one and b < other))
          } else {
            true
          }
      }

      changes.push(:swap(one, other))
    }
  }

  changes
}

// Returns the map after this change, or none if that isn't lawful.
fn changed(map: WardMap, change: Change) -> WardMap? {
  claim if result is some(next) { next.limit == map.limit }
  claim every layout: Layout {
    if makes(map.layout, change, layout) {
      if result is some(next) {
        next.layout == layout
      } else {
        not is_lawful_map(layout, map.limit)
      }
    }
  }

  var layout = copy map.layout
  match change {
    :assign(block, ward) => layout.ward_of[block] = ward
    :swap(one, other) => layout = layout.swapping(one, other)
  }

  WardMap.accept(layout, map.limit) catch _ { return none }
}

spec fn makes(before: Layout, change: Change, after: Layout) -> Bool {
  every block: Block {
    after.ward_of[block] == match change {
      :assign(given, ward) if block == given => ward
      :swap(one, other) if block == one => before.ward_of[other]
      :swap(one, other) if block == other => before.ward_of[one]
      else => before.ward_of[block]
    }
  }
}

spec fn is_better(outlook: Outlook, mapmaker: Party, map: WardMap, other: WardMap) -> Bool {
  strategy.secured_lead(outlook, mapmaker, map) > strategy.secured_lead(outlook, mapmaker, other)
}

// This change makes a lawful map, and a better one.
spec fn gains(outlook: Outlook, mapmaker: Party, map: WardMap, change: Change) -> Bool {
  changed(map, change) is some(next) and is_better(outlook, mapmaker, next, map)
}

spec fn can_gain(outlook: Outlook, mapmaker: Party, map: WardMap) -> Bool {
  any change: Change {
    counts_as_change(change, map.limit) and gains(outlook, mapmaker, map, change)
  }
}

// Apart from its letters, the map is better than the draft, or else it's a draft that no single
// change would improve.
pub spec fn improves_on(outlook: Outlook, mapmaker: Party, draft: WardMap, map: WardMap) -> Bool {
  any found: WardMap {
    map == walk.relettered(found)
      and (is_better(outlook, mapmaker, found, draft)
        or (found == draft and not can_gain(outlook, mapmaker, draft)))
  }
}

// Returns the best map that simulated annealing finds in this many steps from `start`. Early on it
// often accepts a worse map, to get out of a dead end, and by the end it hardly ever does. If it
// finds nothing better than `start`, this falls back on the best single change.
pub fn improve(
  outlook: Outlook,
  mapmaker: Party,
  start: WardMap,
  steps: Size,
  edit rng: Rng,
) -> WardMap {
  claim improves_on(outlook, mapmaker, start, result)
  claim result.limit == start.limit

  var current = start, current_lead = strategy.secured_lead(outlook, mapmaker, start)
  var best = start, best_lead = current_lead
  for step in 0..steps {
    invariant identical(best_lead, strategy.secured_lead(outlook, mapmaker, best))
    invariant best == start or is_better(outlook, mapmaker, best, start)
    invariant current.limit == start.limit and best.limit == start.limit

    candidate = walk.nearby_map(current, edit rng) else continue
    lead = strategy.secured_lead(outlook, mapmaker, candidate)
    temperature = first_temperature * F64(steps - step) / F64(steps)
    if lead < current_lead and not rng.chance(((lead - current_lead) / temperature).exp()) {
      continue
    }

    if lead > best_lead {
      best = candidate
      best_lead = lead
    }

    current = candidate
    current_lead = lead
  }

  // A short search can wander past a gain that was one change from where it began.
  if best == start and best_single_change(outlook, mapmaker, start) is some(found) {
    best = found.map
  }

  walk.relettered(best)
}

// This change makes this map.
pub data Improvement { change: Change, map: WardMap }

// Returns none if no lawful change is an improvement. Of equally good ones, it takes the first.
pub fn best_single_change(outlook: Outlook, mapmaker: Party, map: WardMap) -> Improvement? {
  claim if result is some(found) {
    is_better(outlook, mapmaker, found.map, map) and found.map.limit == map.limit
  } else {
    not can_gain(outlook, mapmaker, map)
  }

  changes = all_changes(map.limit)
  var best: Improvement? = none, best_lead = strategy.secured_lead(outlook, mapmaker, map)
  for at, change in changes {
    invariant if best is some(found) {
      is_better(outlook, mapmaker, found.map, map)
        and found.map.limit == map.limit
        and best_lead > strategy.secured_lead(outlook, mapmaker, map)
    } else {
      identical(best_lead, strategy.secured_lead(outlook, mapmaker, map))
        and every tried in changes[..at] { not gains(outlook, mapmaker, map, tried) }
    }

    next = changed(map, change) else continue
    lead = strategy.secured_lead(outlook, mapmaker, next)
    if lead > best_lead {
      best = Improvement { change, map: next }
      best_lead = lead
    }
  }

  best
}
