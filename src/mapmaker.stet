// Drawing maps by local search. Each step shifts a border, and the new map is judged by the pairing
// that the other side would do best to answer it with.
import random { Rng }
import ./city { Party }
import ./forecast { Outlook }
import ./grid { Block, block_count }
import ./strategy { Worth }
import ./ward_map { WardMap, is_lawful_map }
import ./wards { Layout, Ward, ward_count }

// The search starts out willing to lose about this many seats in a step. From 0.15 to 0.6 did about
// as well as each other in trials.
const first_temperature = 0.3

// Returns a random map, which takes no notice of the voters.
pub fn neutral_map(edit rng: Rng) -> WardMap {
  strips = Layout.parse("AAABBB CCCDDD EEEFFF GGGHHH IIIJJJ KKKLLL") else panic("it's a layout")
  var map = WardMap.accept(strips) catch _ { panic("the strips can be paired") }
  for _ in 0..1500 {
    if nearby_map(map, edit rng) is some(next) { map = next }
  }

  relettered(map)
}

// Tries to give a block to the ward beside it. Half of the time that ward passes on a block of its
// own, which gets the search past wards that are full. Returns none if the result isn't lawful.
fn nearby_map(map: WardMap, edit rng: Rng) -> WardMap? {
  var layout = map.layout
  receiver = try give_away(edit layout, rng.below(block_count), edit rng)
  if rng.chance(0.5) {
    block = rng.choice(layout.blocks_of(receiver)) else panic("the ward has just gained a block")
    _ = give_away(edit layout, block, edit rng)
  }

  if layout == map.layout { return none }
  WardMap.accept(layout, map.limit) catch _ { return none }
}

// Returns the ward that the block went to, or none if it touches no other.
fn give_away(edit layout: Layout, block: Block, edit rng: Rng) -> Ward? {
  across = grid.all_blocks.filter(
    other => grid.touches(block, other) and layout.ward_of[other] != layout.ward_of[block]
  )
  layout.ward_of[block] = layout.ward_of[try rng.choice(across)]
  layout.ward_of[block]
}

// Letters the wards in reading order, so that they're easy to find.
fn relettered(map: WardMap) -> WardMap {
  var layout = map.layout, seen = List<Ward>()
  for edit ward in layout.ward_of {
    seen.push_unique(ward)
    ward = seen.find(ward) else panic("it was just added")
  }

  WardMap.accept(layout, map.limit) catch _ { panic("the letters make no difference to the rules") }
}

// Returns the lead in seats that the mapmaker can expect if its rival pairs as well as possible.
pub fn secured_lead(outlook: Outlook, mapmaker: Party, map: WardMap) -> F64 {
  worth = Worth.expected(outlook, mapmaker.rival(), map)
  -F64(worth.total(strategy.best_districts(map, worth).pairs)) / F64(outlook.night_count())
}

// Returns the map with this block in this ward, or none if that isn't lawful.
fn reassigned(map: WardMap, block: Block, ward: Ward) -> WardMap? {
  claim every layout: Layout {
    if reassigns(map.layout, block, ward, layout) {
      if result is some(changed) {
        changed.layout == layout
      } else {
        not is_lawful_map(layout, map.limit)
      }
    }
  }

  var layout = copy map.layout
  layout.ward_of[block] = ward
  WardMap.accept(layout, map.limit) catch _ { return none }
}

spec fn reassigns(before: Layout, block: Block, ward: Ward, after: Layout) -> Bool {
  every other: Block {
    after.ward_of[other] == if other == block { ward } else { before.ward_of[other] }
  }
}

spec fn is_better(outlook: Outlook, mapmaker: Party, map: WardMap, other: WardMap) -> Bool {
  secured_lead(outlook, mapmaker, map) > secured_lead(outlook, mapmaker, other)
}

// Giving this block to this ward makes a lawful map, and a better one.
spec fn gains(outlook: Outlook, mapmaker: Party, map: WardMap, block: Block, ward: Ward) -> Bool {
  reassigned(map, block, ward) is some(changed) and is_better(outlook, mapmaker, changed, map)
}

spec fn can_gain(outlook: Outlook, mapmaker: Party, map: WardMap) -> Bool {
  any block: Block {
    any ward: Ward { gains(outlook, mapmaker, map, block, ward) }
  }
}

// Apart from its letters, the map is better than the draft, or else it's a draft that no change of
// one block would improve.
pub spec fn improves_on(outlook: Outlook, mapmaker: Party, draft: WardMap, map: WardMap) -> Bool {
  any found: WardMap {
    map == relettered(found)
      and (is_better(outlook, mapmaker, found, draft)
        or (found == draft and not can_gain(outlook, mapmaker, draft)))
  }
}

// Returns the best map that simulated annealing finds in this many steps from `start`. Early on it
// often accepts a worse map, to get out of a dead end, and by the end it hardly ever does. If it
// finds nothing better than `start`, this falls back on the best change of one block.
pub fn improve(
  outlook: Outlook,
  mapmaker: Party,
  start: WardMap,
  steps: Size,
  edit rng: Rng,
) -> WardMap {
  claim improves_on(outlook, mapmaker, start, result)

  var current = start, current_lead = secured_lead(outlook, mapmaker, start)
  var best = start, best_lead = current_lead
  for step in 0..steps {
    invariant identical(best_lead, secured_lead(outlook, mapmaker, best))
    invariant best == start or is_better(outlook, mapmaker, best, start)

    candidate = nearby_map(current, edit rng) else continue
    lead = secured_lead(outlook, mapmaker, candidate)
    temperature = first_temperature * F64(steps - step) / F64(steps)
    if lead < current_lead and not rng.chance(((lead - current_lead) / temperature).exp()) {
      continue
    }

    if lead > best_lead {
      best = candidate
      best_lead = lead
    }

    current = candidate
    current_lead = lead
  }

  // A short search can wander past a gain that was one block from where it began.
  if best == start and best_single_change(outlook, mapmaker, start) is some(change) {
    best = change.map
  }

  relettered(best)
}

// Giving this block to this ward makes this map.
pub data Change { block: Block, ward: Ward, map: WardMap }

// Returns none if no lawful change of one block is an improvement.
pub fn best_single_change(outlook: Outlook, mapmaker: Party, map: WardMap) -> Change? {
  claim if result is some(change) {
    is_better(outlook, mapmaker, change.map, map)
  } else {
    not can_gain(outlook, mapmaker, map)
  }

  var best: Change? = none, best_lead = secured_lead(outlook, mapmaker, map)
  for block in 0..block_count {
    for ward in 0..ward_count {
      invariant if best is some(change) {
        is_better(outlook, mapmaker, change.map, map)
          and best_lead > secured_lead(outlook, mapmaker, map)
      } else {
        identical(best_lead, secured_lead(outlook, mapmaker, map)) and every b: Block {
          every w: Ward {
            if b < block or (b == block and w < ward) { not gains(outlook, mapmaker, map, b, w) }
          }
        }
      }

      changed = reassigned(map, block, ward) else continue
      lead = secured_lead(outlook, mapmaker, changed)
      if lead > best_lead {
        best = Change { block, ward, map: changed }
        best_lead = lead
      }
    }
  }

  best
}
