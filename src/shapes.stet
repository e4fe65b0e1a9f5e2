// Every shape that a ward could have, at every place in the city.
import ./grid { Block, block_count, touches }
import ./ward_map { has_lawful_shape }
import ./wards { Layout, Region, Ward, cuts_in_two, most_blocks }

// Lists each region of 2 to 4 blocks that's in one piece.
pub fn all_shapes() -> List<Region> {
  claim every layout: Layout {
    every ward: Ward {
      if has_lawful_shape(layout, ward) { result.has(layout.region_of(ward)) }
    }
  }

  var shapes = Set<Region>()
  for block in 0..block_count {
    invariant every layout: Layout {
      every ward: Ward {
        every start: Block {
          if start < block and has_lawful_shape(layout, ward) and layout.ward_of[start] == ward {
            shapes.has(layout.region_of(ward))
          }
        }
      }
    }

    start = adding([false; block_count], block)
    add_larger(edit shapes, start)
  }

  shapes.keys()
}

spec fn is_part_of(region: Region, layout: Layout, ward: Ward) -> Bool {
  every block: Block {
    if region[block] { layout.ward_of[block] == ward }
  }
}

// The ward has a lawful shape, and the region is some of it, but not all.
spec fn grows_into(region: Region, layout: Layout, ward: Ward) -> Bool {
  has_lawful_shape(layout, ward)
    and is_part_of(region, layout, ward)
    and (any block: Block { region[block] })
    and (any block: Block { layout.ward_of[block] == ward and not region[block] })
}

// Such a region isn't full, and since the ward is in one piece, it has another block beside it.
proof fn has_room_to_grow(region: Region, layout: Layout, ward: Ward) {
  require grows_into(region, layout, ward)
  claim region.count(is_in => is_in) < most_blocks
  claim any block: Block {
    layout.ward_of[block] == ward and not region[block] and borders_on(block, region)
  }

  has_fewer_blocks(region, layout, ward, block_count)

  // Otherwise the region's edge would cut the ward in two.
  prove not cuts_in_two(layout, ward, region)
}

proof fn has_fewer_blocks(region: Region, layout: Layout, ward: Ward, end: Int) {
  require is_part_of(region, layout, ward) and 0 <= end <= block_count
  claim region[..end].count(is_in => is_in) <= layout.ward_of[..end].count_of(ward)
  claim every block in 0..end {
    if layout.ward_of[block] == ward and not region[block] {
      region[..end].count(is_in => is_in) < layout.ward_of[..end].count_of(ward)
    }
  }

  if end > 0 { has_fewer_blocks(region, layout, ward, end - 1) }
}

spec fn borders_on(block: Block, region: Region) -> Bool {
  any other: Block { region[other] and touches(block, other) }
}

// Adds each shape that can be grown from this region, one block at a time.
fn add_larger(edit shapes: Set<Region>, region: Region) {
  claim every shape: Region {
    if (old shapes).has(shape) { shapes.has(shape) }
  }

  claim every layout: Layout {
    every ward: Ward {
      if grows_into(region, layout, ward) { shapes.has(layout.region_of(ward)) }
    }
  }

  prove every layout: Layout {
    every ward: Ward {
      if grows_into(region, layout, ward) {
        region.count(is_in => is_in) < most_blocks and any block: Block {
          layout.ward_of[block] == ward and not region[block] and borders_on(block, region)
        }
      }
    }
  } by {
    has_room_to_grow(region, layout, ward)
  }

  if region.count(is_in => is_in) >= most_blocks { return }
  for block in 0..block_count {
    invariant every layout: Layout {
      every ward: Ward {
        every next: Block {
          if next < block
              and grows_into(region, layout, ward)
              and layout.ward_of[next] == ward
              and not region[next]
              and borders_on(next, region) {
            shapes.has(layout.region_of(ward))
          }
        }
      }
    }

    if region[block] or not is_beside(block, region) { continue }
    larger = adding(region, block)
    shapes.add(larger)
    add_larger(edit shapes, larger)
  }
}

fn adding(region: Region, block: Block) -> Region {
  var larger = region
  larger[block] = true
  larger
}

fn is_beside(block: Block, region: Region) -> Bool {
  claim result == borders_on(block, region)

  for other in 0..block_count {
    if region[other] and touches(block, other) { return true }
  }

  false
}

test "a 6 by 6 grid has 60 dominoes, 148 trominoes and 381 tetrominoes" {
  sizes = all_shapes().map(shape => shape.count(is_in => is_in))
  expect [2, 3, 4].map(size => sizes.count(each => each == size)) == [60, 148, 381]
    and sizes.size == 589
}
