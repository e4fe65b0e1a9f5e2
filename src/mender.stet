// Mending a map whose wards have drifted out of range. A mend is a nearest lawful map, which gives
// the fewest blocks to other wards. The search for those goes only by the number of households, and
// the two ways in differ in how they choose among them. Some map has to keep the limit, as one does
// in every election.
import ./city { Party }
import ./forecast { Outlook }
import ./grid { block_count }
import ./limit { Limit }
import ./shapes
import ./strategy { secured_lead }
import ./ward_map { WardMap, is_lawful_map }
import ./wards { Layout, Region, Ward, all_wards, ward_count }

// The computer starts from the first mend that's found. Like the clerk's draft, that mustn't depend
// on the parties or the trends. A map that's lawful already is kept.
pub fn blind_mend_for_computer(inherited: Layout, limit: Limit?) -> WardMap {
  claim result.limit == limit
  claim if is_lawful_map(inherited, limit) { result.layout == inherited }

  WardMap.accept(inherited, limit) catch _ { nearest_maps(inherited, limit, at_most: 1)[0] }
}

// The player's hint looks at the parties, and gives the first mend that secures the largest lead.
pub fn best_mend_for_player(
  outlook: Outlook,
  player: Party,
  draft: Layout,
  limit: Limit?,
) -> WardMap {
  claim result.limit == limit

  mends = nearest_maps(draft, limit)
  mends.max_by(map => secured_lead(outlook, player, map)) else panic("there's always a mend")
}

// Returns the lawful maps that tie for nearest, and stops looking once it has `at_most`. Otherwise
// each way of dividing the city is there, though not with every choice of letters.
fn nearest_maps(layout: Layout, limit: Limit?, at_most: Size? = none) -> List<WardMap> {
  claim every map in result { map.limit == limit }

  var search = Search(layout, limit, at_most)
  for moves in 0..=block_count {
    _ = search.divide(whole_city, moves)
    if not search.found.is_empty() { return search.found }
  }

  panic("some map keeps the limit")
}

// A set of blocks, with a bit for each.
type Blocks = u64

fn blocks_in(region: Region) -> Blocks {
  var blocks: Blocks = 0
  for block, is_in in region {
    if is_in { blocks |= u64(1) << block }
  }

  blocks
}

// The blocks that have no new ward yet, and the number of wards still to be made of them. A block
// may stay under its old letter until another of the new wards takes that.
data Rest { blocks: Blocks, may_stay: Blocks, wards: Int }

const all_blocks: Blocks = (u64(1) << block_count) - 1
const whole_city = Rest { blocks: all_blocks, may_stay: all_blocks, wards: ward_count }

// It takes the letter of an old ward that it overlaps, or if that's none, one that's left over.
data NewWard { blocks: Blocks, letter: Ward? }

type Search {
  limit: Limit?,
  at_most: Size?,
  old_wards: List<Blocks>,
  choices: List<List<NewWard>>,  // those in range, under their first block
  made: List<NewWard>,
  dead_ends: Map<Rest, Int>,  // with the most moves that weren't enough
  found: List<WardMap>,
}
  claim every map in @found { map.limit == @limit }

fn Search.new(layout: Layout, limit: Limit?, at_most: Size?) -> Search {
  old_wards = all_wards.map(ward => blocks_in(layout.region_of(ward)))
  var choices = List.filled(block_count, List<NewWard>())
  for shape in shapes.all_shapes() {
    if limit is some(rule) and not rule.allows(rule.census.in_region(shape)) { continue }
    blocks = blocks_in(shape)
    edit here = choices[blocks.trailing_zeros()]
    for letter in all_wards {
      if blocks & old_wards[letter] != 0 { here.push(NewWard { blocks, letter }) }
    }

    here.push(NewWard { blocks, letter: none })
  }

  Search { limit, at_most, old_wards, choices, made: [], dead_ends: Map(), found: [] }
}

// Tries each ward that the first of the remaining blocks could be in. A block counts as a move as
// soon as it can't stay, and there may be this many more. Returns whether there was room for the
// remaining wards, even if the map then couldn't be paired.
fn Search.divide(edit self, rest: Rest, moves: Int) -> Bool {
  claim @limit == old @limit

  if rest.blocks == 0 and rest.wards == 0 {
    @found.push(WardMap.accept(lettered(@made), @limit) catch _ { return true })
    return true
  }

  if rest.blocks == 0 or rest.wards == 0 { return false }
  if @dead_ends.get(rest) is some(tried) and moves <= tried { return false }

  var has_room = false
  first = rest.blocks.trailing_zeros()
  for ward in @choices[first].filter(each => each.blocks & ~rest.blocks == 0) {
    old_blocks = if ward.letter is some(letter) { @old_wards[letter] } else { 0 }
    if ward.letter is not none and ward.blocks & old_blocks & rest.may_stay == 0 { continue }

    // The blocks that join this letter move, and so do those that leave it.
    moved = ((ward.blocks ^ old_blocks) & rest.may_stay).count_ones()
    if moved > moves { continue }

    next = Rest {
      blocks: rest.blocks & ~ward.blocks,
      may_stay: rest.may_stay & ~(ward.blocks | old_blocks),
      wards: rest.wards - 1,
    }

    @made.push(ward)
    if @divide(next, moves - moved) { has_room = true }
    _ = @made.pop()
    if @found.size == @at_most { break }
  }

  // Pairing depends on the earlier wards too, so only a lack of room rules the rest out for good.
  if not has_room { @dead_ends[rest] = moves }
  has_room
}

fn lettered(made: [NewWard]) -> Layout {
  var spare = all_wards.filter(letter => not made.any(ward => ward.letter == letter))
  var layout = Layout { ward_of: [0; block_count] }
  for ward in made {
    letter = ward.letter else spare.pop() else panic("there's a letter for each ward")
    for block in 0..block_count {
      if (ward.blocks >> block) & 1 == 1 { layout.ward_of[block] = letter }
    }
  }

  layout
}
