// A division of the city into wards, and the rules about their shapes.
import ./grid { Block, block_count, side, touches }

pub const ward_count = 12
pub const fewest_blocks = 2
pub const most_blocks = 4

pub type Ward = Int where 0 <= it < ward_count

pub const all_wards: List<Ward> = List.filled_by(ward_count, ward => Ward(ward))

const ward_letters = "ABCDEFGHIJKL"

pub fn ward_name(ward: Ward) -> Char { Char(ward_letters[ward]) }
pub fn parse_ward(letter: u8) -> Ward? { Ward.of(Int(letter.upper_ascii()) - Int('A')) }

// Each block has exactly one ward. A layout may be a draft that breaks the other rules.
pub data Layout { ward_of: [Ward; block_count] }

// Reads a ward's letter for each block, row by row. Spaces don't matter.
pub fn Layout.parse(text: Str) -> Layout? {
  letters = text.bytes.filter(letter => not letter.is_space())
  if letters.size != block_count { return none }

  var layout = Layout { ward_of: [0; block_count] }
  for block, letter in letters { layout.ward_of[block] = try parse_ward(letter) }
  layout
}

// Writes the layout as `parse` reads it, with a space between rows.
pub fn Layout.letters(self) -> Text {
  @ward_of.chunks(side).map(row => row.map(ward => "{ward_name(ward)}").join("")).join(" ")
}

pub fn Layout.blocks_of(self, ward: Ward) -> List<Block> {
  claim every block: Block { result.has(block) == (@ward_of[block] == ward) }
  claim result.size == @ward_of.count_of(ward)

  var blocks = List<Block>()
  for block in 0..block_count {
    invariant blocks.size == @ward_of[..block].count_of(ward)

    if @ward_of[block] == ward { blocks.push(block) }
  }

  blocks
}

// Gives each of two blocks to the other's ward.
pub fn Layout.swapping(self, one: Block, other: Block) -> Layout {
  claim result.ward_of[one] == @ward_of[other] and result.ward_of[other] == @ward_of[one]
  claim every block: Block {
    if block != one and block != other { result.ward_of[block] == @ward_of[block] }
  }

  var ward_of = @ward_of
  ward_of.swap(one, other)
  Layout { ward_of }
}

// How many blocks have another letter in the other layout.
pub fn Layout.moves_to(self, other: Layout) -> Int {
  grid.all_blocks.count(block => @ward_of[block] != other.ward_of[block])
}

// Says of each block whether it's in some part of the city.
pub type Region = [Bool; block_count]

pub fn Layout.region_of(self, ward: Ward) -> Region {
  claim every block: Block { result[block] == (@ward_of[block] == ward) }

  var region: Region = [false; block_count]
  for block in 0..block_count { region[block] = @ward_of[block] == ward }
  region
}

// A ward is connected if no line can be drawn that cuts it in two without crossing it.
pub spec fn is_connected(layout: Layout, ward: Ward) -> Bool {
  every region: Region { not cuts_in_two(layout, ward, region) }
}

// The ward has blocks inside the region and outside it, and none of those touch.
pub spec fn cuts_in_two(layout: Layout, ward: Ward, region: Region) -> Bool {
  (any block: Block { layout.ward_of[block] == ward and region[block] })
    and (any block: Block { layout.ward_of[block] == ward and not region[block] })
    and never_crosses(layout, ward, region)
}

pub spec fn never_crosses(layout: Layout, ward: Ward, region: Region) -> Bool {
  every a: Block {
    every b: Block {
      if layout.ward_of[a] == ward and layout.ward_of[b] == ward and touches(a, b) {
        region[a] == region[b]
      }
    }
  }
}

pub fn Layout.is_in_one_piece(self, ward: Ward) -> Bool {
  claim result == is_connected(self, ward)

  blocks = @blocks_of(ward)
  first = blocks.first() else return true
  var reached: Region = [false; block_count]
  reached[first] = true
  loop {
    invariant reached[first]
    invariant every region: Region {
      if never_crosses(self, ward, region) {
        every block: Block {
          if reached[block] { region[block] == region[first] }
        }
      }
    }

    next = next_step(blocks, reached) else break
    reached[next] = true
  }

  prove if not blocks.all(block => reached[block]) { cuts_in_two(self, ward, reached) }
  blocks.all(block => reached[block])
}

// Finds one of the blocks that hasn't been reached, and is beside one that has.
fn next_step(blocks: [Block], reached: Region) -> Block? {
  blocks.first_where(
    to => not reached[to] and blocks.any(from => reached[from] and touches(from, to))
  )
}

pub spec fn are_neighbors(layout: Layout, one: Ward, other: Ward) -> Bool {
  meet_before(layout, one, other, block_count)
}

// The two wards have blocks that touch, and one of those comes before block number `end`.
pub spec fn meet_before(layout: Layout, one: Ward, other: Ward, end: Int) -> Bool {
  one != other and any a: Block {
    any b: Block {
      layout.ward_of[a] == one and layout.ward_of[b] == other and touches(a, b) and min(a, b) < end
    }
  }
}

// Says of each two wards whether they share a border.
pub type Borders = [[Bool; ward_count]; ward_count]

pub fn Layout.borders(self) -> Borders {
  claim every one: Ward {
    every other: Ward { result[one][other] == are_neighbors(self, one, other) }
  }

  var borders: Borders = [[false; ward_count]; ward_count]
  for block in 0..block_count {
    invariant every one: Ward {
      every other: Ward { borders[one][other] == meet_before(self, one, other, block) }
    }

    if grid.column_of(block) < side - 1 { join(edit borders, @ward_of[block], @ward_of[block + 1]) }
    if grid.row_of(block) < side - 1 { join(edit borders, @ward_of[block], @ward_of[block + side]) }
  }

  borders
}

fn join(edit borders: Borders, one: Ward, other: Ward) {
  if one != other {
    borders[one][other] = true
    borders[other][one] = true
  }
}
