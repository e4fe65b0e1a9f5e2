// The city clerk, who makes the draft that either side starts from, unless a map is inherited. The
// clerk goes by the limit and the dice, and is never shown the parties or the trends.
import random { Rng }
import ./limit { Limit }
import ./surveyor { is_limit_asked }
import ./walk
import ./ward_map { WardMap }

// Returns a random map. It keeps the limit that's asked for, widened if it has to be.
pub fn make_draft(edit rng: Rng, asked: Limit? = none) -> WardMap {
  claim is_limit_asked(result.limit, asked)

  var map = surveyor.some_map(asked)
  for _ in 0..1500 {
    invariant is_limit_asked(map.limit, asked)

    if walk.nearby_map(map, edit rng) is some(next) { map = next }
  }

  walk.relettered(map)
}

// A claim can't call a function that rolls dice, so this rolls a copy, and returns that too.
pub fn draft_and_dice(take dice: Rng, asked: Limit?) -> (WardMap, Rng) {
  draft = make_draft(edit dice, asked)
  (draft, dice)
}
