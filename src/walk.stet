// A random walk from one lawful map to the next, which the clerk and the computer's search both
// take. Its steps take no notice of the parties or the trends.
import random { Rng }
import ./grid { Block, block_count }
import ./ward_map { WardMap }
import ./wards { Layout, Ward }

// Tries to give a block to the ward beside it. Half of the time that ward passes on a block of its
// own, which gets the walk past wards that are full, and past a limit. Returns none if the result
// isn't lawful.
pub fn nearby_map(map: WardMap, edit rng: Rng) -> WardMap? {
  var layout = map.layout
  receiver = try give_away(edit layout, rng.below(block_count), edit rng)
  if rng.chance(0.5) {
    block = rng.choice(layout.blocks_of(receiver)) else panic("the ward has just gained a block")
    _ = give_away(edit layout, block, edit rng)
  }

  if layout == map.layout { return none }
  WardMap.accept(layout, map.limit) catch _ { return none }
}

// Returns the ward that the block went to, or none if it touches no other.
fn give_away(edit layout: Layout, block: Block, edit rng: Rng) -> Ward? {
  across = grid.all_blocks.filter(
    other => grid.touches(block, other) and layout.ward_of[other] != layout.ward_of[block]
  )
  layout.ward_of[block] = layout.ward_of[try rng.choice(across)]
  layout.ward_of[block]
}

// Letters the wards in reading order, so that they're easy to find.
pub fn relettered(map: WardMap) -> WardMap {
  var layout = map.layout, seen = List<Ward>()
  for edit ward in layout.ward_of {
    seen.push_unique(ward)
    ward = seen.find(ward) else panic("it was just added")
  }

  WardMap.accept(layout, map.limit) catch _ { panic("the letters make no difference to the rules") }
}
