// The city's square grid of blocks, which are named like a chessboard's squares, from a1 at the
// top left.

pub const side = 6
pub const block_count = side * side

// Blocks are numbered along each row, from the top.
pub type Block = Int where 0 <= it < block_count

pub const all_blocks: List<Block> = List.filled_by(block_count, block => Block(block))

const column_letters = "abcdef"

pub fn row_of(block: Block) -> Int { block / side }
pub fn column_of(block: Block) -> Int { block % side }

pub fn block_at(row: Int, column: Int) -> Block? {
  if 0 <= row < side and 0 <= column < side { row * side + column } else { none }
}

// Returns how many steps it takes to walk from one block to the other, with none on a diagonal.
pub fn distance(a: Block, b: Block) -> Int {
  (row_of(a) - row_of(b)).abs() + (column_of(a) - column_of(b)).abs()
}

// Blocks touch along a side, and never at a corner or around the city's edge.
pub fn touches(a: Block, b: Block) -> Bool {
  claim result
    == ((a - b).abs() == side or (b == a + 1 and b % side != 0) or (a == b + 1 and a % side != 0))

  distance(a, b) == 1
}

pub fn column_name(column: Int) -> Char { Char(column_letters[column]) }
pub fn block_name(block: Block) -> Text { "{column_name(column_of(block))}{row_of(block) + 1}" }

pub fn parse_block(word: Str) -> Block? {
  [letter, digit] = word.bytes else return none
  block_at(Int(digit) - Int('1'), try column_letters.find(letter.lower_ascii()))
}

test "a block's name reads back" (block: Block) { expect parse_block(block_name(block)) == block }

expect block_name(8) == "c2"
expect parse_block("F6") == 35

test "other words aren't blocks" {
  expect parse_block(each("", "a", "a0", "a7", "g1", "1a", "a11", "é")) is none
}
