// Every shape that a ward could have, at every place in the city.
import ./grid { Block, block_count, touches }
import ./wards { Region, most_blocks }

// Lists each region of 2 to 4 blocks that's in one piece.
pub fn all_shapes() -> List<Region> {
  var shapes = Set<Region>()
  for block in 0..block_count { add_larger(edit shapes, adding([false; block_count], block)) }
  shapes.keys()
}

// Adds each shape that can be grown from this region, one block at a time.
fn add_larger(edit shapes: Set<Region>, region: Region) {
  if region.count(is_in => is_in) >= most_blocks { return }
  for block in 0..block_count {
    if region[block] or not is_beside(block, region) { continue }
    larger = adding(region, block)
    shapes.add(larger)
    add_larger(edit shapes, larger)
  }
}

fn adding(region: Region, block: Block) -> Region {
  var larger = region
  larger[block] = true
  larger
}

fn is_beside(block: Block, region: Region) -> Bool {
  for other in 0..block_count {
    if region[other] and touches(block, other) { return true }
  }

  false
}

test "a 6 by 6 grid has 60 dominoes, 148 trominoes and 381 tetrominoes" {
  sizes = all_shapes().map(shape => shape.count(is_in => is_in))
  expect [2, 3, 4].map(size => sizes.count(each => each == size)) == [60, 148, 381]
    and sizes.size == 589
}
