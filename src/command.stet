// Reading what the player types.
import printf
import ./grid { Block }
import ./wards { Layout, Ward, parse_ward }

// The commands that are a single word.
pub type Keyword = show | census | undo | test | options | hint | done | help | rules | quit

pub type Command =
  | blank
  | keyword(Keyword)
  | assign(ward: Ward, blocks: List<Block>)
  | swap(Block, Block)
  | replace(Layout)
  | pair(List<(Ward, Ward)>)

// A line that can't be read or carried out. It changes nothing, and the player can try again.
pub data Refusal { message: Text }

pub fn parse(line: Str) -> Command {
  words = line.words().list()
  first = words.first() else return :blank
  name = first.lower_ascii()

  if Keyword.from_name(name) is some(keyword) {
    if words.size > 1 { fail Refusal { message: "Type {name} on a line by itself." } }
    return :keyword(keyword)
  }

  if name == "map" {
    layout = Layout.parse(words[1..].join(""))
      else fail Refusal { message: "A map is 36 letters from A to L, one for each block." }
    return :replace(layout)
  }

  if name == "swap" {
    [_, one, other] = words else fail Refusal { message: "A swap is two blocks, as in swap c2 a3." }
    return :swap(parse_block(one), parse_block(other))
  }

  if first.size == 1 and parse_ward(first[0]) is some(ward) {
    return parse_assign(ward, words[1..])
  }

  if parse_pair(first) is none { fail misread(first, "a command. Type help to list them.") }

  var pairs = List<(Ward, Ward)>()
  for word in words {
    pairs.push(parse_pair(word) else fail misread(word, "two wards from A to L, such as AB."))
  }

  :pair(pairs)
}

fn parse_assign(ward: Ward, words: [Str]) -> Command {
  if words.is_empty() {
    fail Refusal { message: "A ward's letter needs blocks, as in A c1, or a partner, as in AB." }
  }

  var blocks = List<Block>()
  for word in words { blocks.push(parse_block(word)) }
  :assign(ward, blocks)
}

fn parse_block(word: Str) -> Block {
  grid.parse_block(word) else fail misread(word, "a block from a1 to f6.")
}

fn parse_pair(word: Str) -> (Ward, Ward)? {
  [one, other] = word.bytes else return none
  (try parse_ward(one), try parse_ward(other))
}

fn misread(word: Str, expected: Str) -> Refusal {
  Refusal { message: "\"{printf.replace_control_chars(word)}\" isn't {expected}" }
}
