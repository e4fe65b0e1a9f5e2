// The two parties, and where their voters live.
import random { Rng }
import ./grid { Block, all_blocks, block_count }

pub table Party | title: Str | singular: Str {
  otters        | "Otters"   | "Otter"
  wrens         | "Wrens"    | "Wren"
}

pub fn Party.rival(self) -> Party {
  claim result != self

  if self == :otters { :wrens } else { :otters }
}

// The voters of a block, a district or the whole city. Each household is one voter.
pub data Votes { otters: Size = 0, wrens: Size = 0 }

pub fn Votes.of(self, party: Party) -> Size {
  claim if party == :otters { result == @otters }
  claim if party == :wrens { result == @wrens }

  if party == :otters { @otters } else { @wrens }
}

pub fn Votes.lead(self, party: Party) -> Int { @of(party) - @of(party.rival()) }
pub fn Votes.total(self) -> Int { @otters + @wrens }

pub fn Votes.plus(self, other: Votes) -> Votes {
  Votes { otters: @otters + other.otters, wrens: @wrens + other.wrens }
}

pub fn Votes.add(edit self, party: Party, change: Int) {
  if party == :otters { @otters += change } else { @wrens += change }
}

pub data City { blocks: [Votes; block_count] }

pub fn City.votes(self) -> Votes {
  Votes { otters: @blocks.sum(votes => votes.otters), wrens: @blocks.sum(votes => votes.wrens) }
}

pub spec fn City.otters_lead(self) -> Int {
  @blocks.sum(votes => votes.otters) - @blocks.sum(votes => votes.wrens)
}

pub spec fn City.has_fewer_voters(self, party: Party) -> Bool {
  if party == :otters { @otters_lead() < 0 } else { @otters_lead() > 0 }
}

pub spec fn City.has_same_voters(self, other: City) -> Bool {
  @blocks.sum(votes => votes.otters) == other.blocks.sum(votes => votes.otters)
    and @blocks.sum(votes => votes.wrens) == other.blocks.sum(votes => votes.wrens)
}

// A block's count wouldn't overflow even if everyone moved there.
pub spec fn City.is_countable(self) -> Bool {
  @blocks.sum(votes => votes.otters) <= 1 << 56 and @blocks.sum(votes => votes.wrens) <= 1 << 56
}

// Neither party starts with a lead of more than this, out of about 540 votes. In trials, a lead of
// 12 was worth too much: more than a seat over the duel.
const widest_lead = 6

// Makes a closely divided city, in which each party has neighborhoods of its own. Each city is as
// likely as its mirror image, in which the parties have swapped places.
pub fn City.generate(edit rng: Rng) -> City {
  claim every votes in result.blocks { 13 <= votes.otters + votes.wrens <= 17 }
  claim (result.blocks.sum(votes => votes.otters) - result.blocks.sum(votes => votes.wrens)).abs()
    <= 6
  claim result.is_countable()

  centers = rng.sample(all_blocks, 4)
  var city = City { blocks: [Votes {}; block_count] }
  for block in 0..block_count {
    invariant every done in 0..block {
      13 <= city.blocks[done].otters + city.blocks[done].wrens <= 17
    }

    households = rng.between(13, 17)
    lean = pull(centers[..2], block) - pull(centers[2..], block) + rng.between(-2, 2)
    half = (households + rng.below(2)) / 2  // A coin decides who gets an odd household.
    otters = (half + lean).clamp(2, households - 2)
    city.blocks[block] = Votes { otters, wrens: households - otters }
  }

  city.even_out(edit rng)

  // No block has more than 17 of either party, which bounds the city's totals.
  proof sum_bounds(city.blocks, votes => votes.otters, 0, 17)
  proof sum_bounds(city.blocks, votes => votes.wrens, 0, 17)  // The same goes for the Wrens.
  city
}

// Returns how many households the nearest of a party's strongholds wins over in this block.
fn pull(strongholds: [Block], block: Block) -> Int {
  strongholds.map(center => max(4 - grid.distance(center, block), 0)).max()
    else panic("each party has a stronghold")
}

// Gives households of the leading party to the other, until the race is close.
fn City.even_out(edit self, edit rng: Rng) {
  claim every block, votes in @blocks {
    votes.otters + votes.wrens == (old @blocks)[block].otters + (old @blocks)[block].wrens
  }

  claim (@blocks.sum(votes => votes.otters) - @blocks.sum(votes => votes.wrens)).abs()
    <= widest_lead

  while @votes().lead(:otters).abs() > widest_lead {
    leader: Party = if @votes().lead(:otters) > 0 { :otters } else { :wrens }
    edit votes = @blocks[rng.below(block_count)]
    if votes.of(leader) > 2 {
      votes.add(leader, -1)
      votes.add(leader.rival(), 1)
    }
  }
}

test "a new city is close, and both parties live in every block" (seed: Int) {
  var rng = random.new(seed)
  city = City.generate(edit rng)
  expect city.votes().lead(:otters).abs() <= 6
  expect city.blocks.all(votes => 13 <= votes.total() <= 17 and min(votes.otters, votes.wrens) >= 2)
}
