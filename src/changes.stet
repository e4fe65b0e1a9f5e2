// The smallest changes to a map, and the best of them. A hint suggests that one, and the computer
// falls back on it if its search gains nothing.
import ./city { Party }
import ./forecast { Outlook }
import ./grid { Block, block_count }
import ./limit { Limit }
import ./strategy { secured_lead }
import ./ward_map { WardMap, is_lawful_map }
import ./wards { Layout, Ward, ward_count }

pub type Change = assign(Block, Ward) | swap(Block, Block)

// Under a limit a single block can seldom move lawfully, so a swap counts as a change too. Its
// blocks are named in reading order.
spec fn counts_as_change(change: Change, limit: Limit?) -> Bool {
  match change {
    :assign(_, _) => true
    :swap(one, other) => limit is not none and one < other
  }
}

fn all_changes(limit: Limit?) -> List<Change> {
  claim every change: Change { result.has(change) == counts_as_change(change, limit) }

  var changes = List<Change>()
  for block in 0..block_count {
    for ward in 0..ward_count {
      invariant every change: Change {
        changes.has(change)
          == (change is :assign(b, w) and (b < block or (b == block and w < ward)))
      }

      changes.push(:assign(block, ward))
    }
  }

  if limit is none { return changes }
  for one in 0..block_count {
    for other in one + 1..block_count {
      invariant every change: Change {
        changes.has(change)
          == if change is :swap(a, b) {
            a < b and (a < one or (a == one and b < other))
          } else {
            true
          }
      }

      changes.push(:swap(one, other))
    }
  }

  changes
}

// Returns the map after this change, or none if that isn't lawful.
fn changed(map: WardMap, change: Change) -> WardMap? {
  claim if result is some(next) { next.limit == map.limit }
  claim every layout: Layout {
    if makes(map.layout, change, layout) {
      if result is some(next) {
        next.layout == layout
      } else {
        not is_lawful_map(layout, map.limit)
      }
    }
  }

  var layout = copy map.layout
  match change {
    :assign(block, ward) => layout.ward_of[block] = ward
    :swap(one, other) => layout = layout.swapping(one, other)
  }

  WardMap.accept(layout, map.limit) catch _ { return none }
}

spec fn makes(before: Layout, change: Change, after: Layout) -> Bool {
  every block: Block {
    after.ward_of[block] == match change {
      :assign(given, ward) if block == given => ward
      :swap(one, other) if block == one => before.ward_of[other]
      :swap(one, other) if block == other => before.ward_of[one]
      else => before.ward_of[block]
    }
  }
}

pub spec fn is_better(outlook: Outlook, mapmaker: Party, map: WardMap, other: WardMap) -> Bool {
  secured_lead(outlook, mapmaker, map) > secured_lead(outlook, mapmaker, other)
}

// This change makes a lawful map, and a better one.
spec fn gains(outlook: Outlook, mapmaker: Party, map: WardMap, change: Change) -> Bool {
  changed(map, change) is some(next) and is_better(outlook, mapmaker, next, map)
}

pub spec fn can_gain(outlook: Outlook, mapmaker: Party, map: WardMap) -> Bool {
  any change: Change {
    counts_as_change(change, map.limit) and gains(outlook, mapmaker, map, change)
  }
}

// This change makes this map.
pub data Improvement { change: Change, map: WardMap }

// Returns none if no lawful change is an improvement. Of equally good ones, it takes the first.
pub fn best_single_change(outlook: Outlook, mapmaker: Party, map: WardMap) -> Improvement? {
  claim if result is some(found) {
    is_better(outlook, mapmaker, found.map, map) and found.map.limit == map.limit
  } else {
    not can_gain(outlook, mapmaker, map)
  }

  changes = all_changes(map.limit)
  var best: Improvement? = none, best_lead = secured_lead(outlook, mapmaker, map)
  for at, change in changes {
    invariant if best is some(found) {
      is_better(outlook, mapmaker, found.map, map)
        and found.map.limit == map.limit
        and best_lead > secured_lead(outlook, mapmaker, map)
    } else {
      identical(best_lead, secured_lead(outlook, mapmaker, map))
        and every tried in changes[..at] { not gains(outlook, mapmaker, map, tried) }
    }

    next = changed(map, change) else continue
    lead = secured_lead(outlook, mapmaker, next)
    if lead > best_lead {
      best = Improvement { change, map: next }
      best_lead = lead
    }
  }

  best
}
