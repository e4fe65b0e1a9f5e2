// Why the surveyor misses no lawful map. Only claims use these definitions.
part of surveyor

// The layout keeps every rule, except perhaps that its wards can be paired.
spec fn has_lawful_wards(layout: Layout, limit: Limit) -> Bool {
  every ward: Ward {
    has_lawful_shape(layout, ward) and is_in_range(layout, ward, limit)
  }
}

spec fn has_every_ward(listed: [Region], limit: Limit) -> Bool {
  every layout: Layout {
    every ward: Ward {
      if has_lawful_wards(layout, limit) { listed.has(layout.region_of(ward)) }
    }
  }
}

// The layout has the sketch's finished wards, which are those before this one.
spec fn completes(layout: Layout, sketch: Layout, ward: Int) -> Bool {
  every block: Block { sketch.ward_of[block] == min(layout.ward_of[block], ward) }
}

spec fn is_hopeless(sketch: Layout, ward: Int, limit: Limit) -> Bool {
  every layout: Layout {
    if is_lawful_map(layout, limit) { not completes(layout, sketch, ward) }
  }
}

// This ward and the later ones make up just this region.
spec fn divides(layout: Layout, rest: Region, ward: Int) -> Bool {
  every block: Block { rest[block] == (layout.ward_of[block] >= ward) }
}

spec fn is_dead_end(rest: Region, ward: Int, limit: Limit) -> Bool {
  every layout: Layout {
    if has_lawful_wards(layout, limit) { not divides(layout, rest, ward) }
  }
}

spec fn is_sketch(sketch: Layout, ward: Ward, rest: Region) -> Bool {
  every block: Block {
    sketch.ward_of[block] <= ward and rest[block] == (sketch.ward_of[block] == ward)
  }
}

proof fn dead_ends_are_hopeless(sketch: Layout, ward: Ward, rest: Region, limit: Limit) {
  require is_sketch(sketch, ward, rest)
  claim if is_dead_end(rest, ward, limit) { is_hopeless(sketch, ward, limit) }
  claim if not rest.has(true) { is_dead_end(rest, ward, limit) }
}

proof fn last_ward_has_the_rest(sketch: Layout, rest: Region, listed: [Region], limit: Limit) {
  require is_sketch(sketch, ward_count - 1, rest) and has_every_ward(listed, limit)
  claim listed.has(rest) or is_dead_end(rest, ward_count - 1, limit)
  claim is_lawful_map(sketch, limit) or is_hopeless(sketch, ward_count - 1, limit)

  prove every layout: Layout {
    if divides(layout, rest, ward_count - 1) { layout.region_of(ward_count - 1) == rest }
  }
}

// The search gives the first block that's left to the next letter. A map that gives it to a later
// one is still found, with those two letters exchanged.
spec fn exchanged(ward: Ward, one: Ward, other: Ward) -> Ward {
  if ward == one { other } else if ward == other { one } else { ward }
}

spec fn is_exchange(before: Layout, one: Ward, other: Ward, after: Layout) -> Bool {
  every block: Block {
    after.ward_of[block] == exchanged(before.ward_of[block], one, other)
  }
}

spec fn with_exchange(layout: Layout, one: Ward, other: Ward) -> Layout {
  claim is_exchange(layout, one, other, result)

  var after = layout
  for block in 0..block_count {
    after.ward_of[block] = exchanged(layout.ward_of[block], one, other)
  }

  after
}

proof fn same_size(a: Layout, in_a: Ward, b: Layout, in_b: Ward, end: Int) {
  require every block: Block { (a.ward_of[block] == in_a) == (b.ward_of[block] == in_b) }
  require 0 <= end <= block_count
  claim a.ward_of[..end].count_of(in_a) == b.ward_of[..end].count_of(in_b)

  if end > 0 { same_size(a, in_a, b, in_b, end - 1) }
}

// Whether a ward is lawful depends only on its blocks.
proof fn same_ward(a: Layout, in_a: Ward, b: Layout, in_b: Ward, limit: Limit) {
  require every block: Block { (a.ward_of[block] == in_a) == (b.ward_of[block] == in_b) }
  require has_lawful_shape(a, in_a) and is_in_range(a, in_a, limit)
  claim has_lawful_shape(b, in_b) and is_in_range(b, in_b, limit)

  same_size(a, in_a, b, in_b, block_count)
}

proof fn exchange_keeps_wards(before: Layout, one: Ward, other: Ward, after: Layout, limit: Limit) {
  require is_exchange(before, one, other, after) and has_lawful_wards(before, limit)
  claim has_lawful_wards(after, limit)

  prove every ward: Ward {
    has_lawful_shape(after, ward) and is_in_range(after, ward, limit)
  } by {
    same_ward(before, exchanged(ward, one, other), after, ward, limit)
  }
}

proof fn exchange_keeps_pairing(
  before: Layout,
  one: Ward,
  other: Ward,
  after: Layout,
  pairs: Pairs,
) {
  require is_exchange(before, one, other, after) and is_pairing(before, pairs)
  claim any renamed: Pairs { is_pairing(after, renamed) }

  renamed = if one == other or pairs.partner[one] == other {
    pairs
  } else {
    pairs.joining(one, pairs.partner[other]).joining(other, pairs.partner[one])
  }

  // It's the same pairing, with the two letters exchanged.
  prove every ward: Ward {
    renamed.partner[ward] == exchanged(pairs.partner[exchanged(ward, one, other)], one, other)
  }

  prove every ward: Ward { are_neighbors(after, ward, renamed.partner[ward]) }
}

// `fitting` has each listed shape that has block `first`, and lies in the sketch's unfinished ward.
spec fn has_every_fit(
  fitting: [Region],
  listed: [Region],
  sketch: Layout,
  ward: Ward,
  first: Block,
) -> Bool {
  every shape in listed {
    if shape[first]
        and (every block: Block {
          if shape[block] { sketch.ward_of[block] == ward }
        }) {
      fitting.has(shape)
    }
  }
}

proof fn no_map_is_missed(
  layout: Layout,
  sketch: Layout,
  ward: Ward,
  first: Block,
  fitting: [Region],
  listed: [Region],
  limit: Limit,
) {
  require ward < ward_count - 1 and sketch.ward_of[first] == ward
  require has_every_ward(listed, limit) and has_every_fit(fitting, listed, sketch, ward, first)
  require every shape in fitting {
    is_hopeless(passing_on(sketch, ward, shape), ward + 1, limit)
  }

  require is_lawful_map(layout, limit)
  claim not completes(layout, sketch, ward)

  if not completes(layout, sketch, ward) { return }
  lettered = with_exchange(layout, ward, layout.ward_of[first])
  exchange_keeps_wards(layout, ward, layout.ward_of[first], lettered, limit)
  prove every pairs: Pairs {
    if is_pairing(layout, pairs) { is_lawful_map(lettered, limit) }
  } by {
    exchange_keeps_pairing(layout, ward, layout.ward_of[first], lettered, pairs)
  }

  shape = lettered.region_of(ward)
  prove listed.has(shape)
  prove fitting.has(shape)
  prove completes(lettered, passing_on(sketch, ward, shape), ward + 1)
}

proof fn no_division_is_missed(
  layout: Layout,
  sketch: Layout,
  ward: Ward,
  first: Block,
  fitting: [Region],
  listed: [Region],
  limit: Limit,
) {
  require ward < ward_count - 1 and sketch.ward_of[first] == ward
  require every block: Block { sketch.ward_of[block] <= ward }
  require has_every_ward(listed, limit) and has_every_fit(fitting, listed, sketch, ward, first)
  require every shape in fitting {
    is_dead_end(passing_on(sketch, ward, shape).region_of(ward + 1), ward + 1, limit)
  }

  require has_lawful_wards(layout, limit)
  claim not divides(layout, sketch.region_of(ward), ward)

  if not divides(layout, sketch.region_of(ward), ward) { return }
  lettered = with_exchange(layout, ward, layout.ward_of[first])
  exchange_keeps_wards(layout, ward, layout.ward_of[first], lettered, limit)
  shape = lettered.region_of(ward)
  prove listed.has(shape)
  prove fitting.has(shape)
  prove divides(lettered, passing_on(sketch, ward, shape).region_of(ward + 1), ward + 1)
}
