// Finding a map that keeps a limit, or making sure that there's none. Unlike the mapmaker's, this
// search leaves nothing out, since a limit may only be widened if no lawful map exists.
part surveyor_proofs

import ./grid { Block, block_count }
import ./limit { Limit }
import ./pairs { Pairs }
import ./shapes
import ./ward_map { WardMap, has_lawful_shape, is_in_range, is_lawful_map, is_pairing }
import ./wards { Layout, Region, Ward, are_neighbors, ward_count }

pub spec fn rules_out_every_map(limit: Limit) -> Bool {
  every layout: Layout { not is_lawful_map(layout, limit) }
}

// It's the limit that was asked for, widened only past the percents at which no lawful map exists.
pub spec fn is_widened_as_needed(limit: Limit, asked: Limit) -> Bool {
  limit.census == asked.census
    and limit.percent >= asked.percent
    and every percent in asked.percent..limit.percent {
      rules_out_every_map(Limit { census: asked.census, percent })
    }
}

// There's a limit just if one was asked for, and it's no wider than a lawful map needs.
pub spec fn is_limit_asked(limit: Limit?, asked: Limit?) -> Bool {
  if asked is some(wanted) {
    limit is some(rule) and is_widened_as_needed(rule, wanted)
  } else {
    limit is none
  }
}

// The limit that an inherited map is held to. It's widened just as it would be for a new map, and
// never to spare that one. The only way to learn how far that is, is to find a map that keeps it.
pub fn limit_in_force(asked: Limit?) -> Limit? {
  claim is_limit_asked(result, asked)
  claim any layout: Layout { is_lawful_map(layout, result) }

  map = some_map(asked)
  prove is_pairing(map.layout, map.pairings[0])
  map.limit
}

// Returns a lawful map, and always the same one for the same limit.
pub fn some_map(asked: Limit?) -> WardMap {
  claim is_limit_asked(result.limit, asked)

  if asked is some(limit) { return tightest_map(limit) }
  strips = Layout.parse("AAABBB CCCDDD EEEFFF GGGHHH IIIJJJ KKKLLL") else panic("it's a layout")
  WardMap.accept(strips) catch _ { panic("the strips can be paired") }
}

// Returns a map that keeps this limit, or else the smallest whole percent that any map can keep.
pub fn tightest_map(asked: Limit) -> WardMap {
  claim result.limit is some(limit) and is_widened_as_needed(limit, asked)

  var limit = asked
  loop {
    if find_map(limit) is some(map) { return map }
    limit.percent += 1
  }
}

fn find_map(limit: Limit) -> WardMap? {
  claim if result is some(map) { map.limit == limit } else { rules_out_every_map(limit) }

  in_range = shapes.all_shapes().filter(shape => limit.allows(limit.census.in_region(shape)))
  var search = Search { limit, shapes: in_range, dead_ends: Set() }
  blank = Layout { ward_of: [0; block_count] }
  prove every layout: Layout { completes(layout, blank, 0) }
  if search.divide(blank, 0) is :found(map) { map } else { none }
}

type Search {
  limit: Limit,
  shapes: List<Region>,  // those whose households are in range
  // regions that can't be divided among this ward and the later ones
  dead_ends: Set<(Region, Ward)>,
}
  claim has_every_ward(@shapes, @limit)
  claim every rest: Region {
    every ward: Ward {
      if @dead_ends.has((rest, ward)) { is_dead_end(rest, ward, @limit) }
    }
  }

type Outcome =
  | found(WardMap)
  | no_room     // The blocks that are left can't be made into lawful wards.
  | unpairable  // They can, but never into a map that can be paired.

// In the sketch, the earlier wards are finished, and this one has all the blocks that are left. It
// keeps the first of them, in each shape that fits, and passes the rest on to the next ward.
fn Search.divide(edit self, sketch: Layout, ward: Ward) -> Outcome {
  proved require every block: Block { sketch.ward_of[block] <= ward }
  claim @limit == old @limit and @shapes == old @shapes
  claim if result is :found(map) { map.limit == @limit } else { is_hopeless(sketch, ward, @limit) }
  claim if result is :no_room { is_dead_end(sketch.region_of(ward), ward, @limit) }

  rest = sketch.region_of(ward)
  proof dead_ends_are_hopeless(sketch, ward, rest, @limit)
  if ward == ward_count - 1 {
    proof last_ward_has_the_rest(sketch, rest, @shapes, @limit)
    if not @shapes.has(rest) { return :no_room }
    return :found(WardMap.accept(sketch, @limit) catch _ { return :unpairable })
  }

  if @dead_ends.has((rest, ward)) { return :no_room }
  first = rest.find(true) else return :no_room
  var outcome = Outcome.no_room
  fitting = @shapes.filter(each => each[first] and is_inside(each, rest))
  for at, shape in fitting {
    invariant @limit == old @limit and @shapes == old @shapes and outcome is not :found(_)
    invariant every tried in fitting[..at] {
      is_hopeless(passing_on(sketch, ward, tried), ward + 1, @limit)
    }

    invariant every tried in fitting[..at] {
      if outcome is :no_room {
        is_dead_end(passing_on(sketch, ward, tried).region_of(ward + 1), ward + 1, @limit)
      }
    }

    match @divide(passing_on(sketch, ward, shape), ward + 1) {
      :found(map) => return :found(map)
      :unpairable => outcome = :unpairable
      :no_room => {}
    }
  }

  prove every layout: Layout {
    if is_lawful_map(layout, @limit) { not completes(layout, sketch, ward) }
  } by {
    no_map_is_missed(layout, sketch, ward, first, fitting, @shapes, @limit)
  }

  prove every layout: Layout {
    if outcome is :no_room and has_lawful_wards(layout, @limit) { not divides(layout, rest, ward) }
  } by {
    no_division_is_missed(layout, sketch, ward, first, fitting, @shapes, @limit)
  }

  // Pairing depends on the earlier wards too, so only a lack of room rules the region out for good.
  if outcome is :no_room { @dead_ends.add((rest, ward)) }
  outcome
}

fn is_inside(part: Region, whole: Region) -> Bool {
  claim result == every block: Block {
    if part[block] { whole[block] }
  }

  for block in 0..block_count {
    if part[block] and not whole[block] { return false }
  }

  true
}

// Gives the ward's blocks to the next ward, apart from those that it keeps.
fn passing_on(sketch: Layout, ward: Ward, kept: Region) -> Layout {
  require ward < ward_count - 1
  claim never panics
  claim every block: Block {
    result.ward_of[block]
      == if sketch.ward_of[block] == ward and not kept[block] {
        ward + 1
      } else {
        sketch.ward_of[block]
      }
  }

  var layout = sketch
  for block in 0..block_count {
    if sketch.ward_of[block] == ward and not kept[block] { layout.ward_of[block] = ward + 1 }
  }

  layout
}
