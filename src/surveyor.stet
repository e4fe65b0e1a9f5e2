// Finding a map that keeps a limit, or making sure that there's none. Unlike the mapmaker's, this
// search leaves nothing out, since a limit may only be widened if no lawful map exists.
import ./grid { block_count }
import ./limit { Limit }
import ./shapes
import ./ward_map { WardMap }
import ./wards { Layout, Region, Ward, ward_count }

// Returns a map that keeps this limit, or else the smallest whole percent that any map can keep.
pub fn tightest_map(asked: Limit) -> WardMap {
  all_shapes = shapes.all_shapes()
  var limit = asked
  loop {
    var search = Search {
      limit,
      shapes: all_shapes.filter(shape => limit.allows(limit.census.in_region(shape))),
      dead_ends: Set(),
    }

    if search.divide(Layout { ward_of: [0; block_count] }, 0) is :found(map) { return map }
    limit.percent += 1
  }
}

type Search {
  limit: Limit,
  shapes: List<Region>,  // those whose households are in range
  // regions that can't be divided among this ward and the later ones
  dead_ends: Set<(Region, Ward)>,
}

type Outcome =
  | found(WardMap)
  | no_room     // The blocks that are left can't be made into lawful wards.
  | unpairable  // They can, but never into a map that can be paired.

// In the sketch, the earlier wards are finished, and this one has all the blocks that are left. It
// keeps the first of them, in each shape that fits, and passes the rest on to the next ward.
fn Search.divide(edit self, sketch: Layout, ward: Ward) -> Outcome {
  rest = sketch.region_of(ward)
  if ward == ward_count - 1 {
    if not @shapes.has(rest) { return :no_room }
    return :found(WardMap.accept(sketch, @limit) catch _ { return :unpairable })
  }

  if @dead_ends.has((rest, ward)) { return :no_room }
  first = rest.find(true) else return :no_room
  var outcome = Outcome.no_room
  for shape in @shapes.filter(each => each[first] and is_inside(each, rest)) {
    match @divide(passing_on(sketch, ward, shape), ward + 1) {
      :found(map) => return :found(map)
      :unpairable => outcome = :unpairable
      :no_room => {}
    }
  }

  // Pairing depends on the earlier wards too, so only a lack of room rules the region out for good.
  if outcome is :no_room { @dead_ends.add((rest, ward)) }
  outcome
}

fn is_inside(part: Region, whole: Region) -> Bool {
  for block in 0..block_count {
    if part[block] and not whole[block] { return false }
  }

  true
}

// Gives the ward's blocks to the next ward, apart from those that it keeps.
fn passing_on(sketch: Layout, ward: Ward, kept: Region) -> Layout {
  var layout = sketch
  for block in 0..block_count {
    if sketch.ward_of[block] == ward and not kept[block] { layout.ward_of[block] = ward + 1 }
  }

  layout
}
