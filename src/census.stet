// How many households each block has. It says nothing of their parties, or of the trends.
import ./city { City }
import ./grid { Block, block_count }
import ./wards { Layout, Region, Ward }

pub data Census { households: [Int; block_count] }

pub spec fn Census.counts(self, city: City) -> Bool {
  every block: Block {
    @households[block] == city.blocks[block].otters + city.blocks[block].wrens
  }
}

pub fn Census.new(city: City) -> Census {
  claim result.counts(city)

  var households = [0; block_count]
  for block, votes in city.blocks { households[block] = votes.total() }
  Census { households }
}

pub fn Census.total(self) -> Int { @households.sum() }

pub spec fn Census.population(self, layout: Layout, ward: Ward) -> Int {
  range_list(0, block_count)
    .sum(block => if layout.ward_of[block] == ward { @households[block] } else { 0 })
}

pub fn Census.in_ward(self, layout: Layout, ward: Ward) -> Int {
  claim result == @population(layout, ward)

  @in_region(layout.region_of(ward))
}

pub fn Census.in_region(self, region: Region) -> Int {
  claim result
    == range_list(0, block_count).sum(block => if region[block] { @households[block] } else { 0 })

  var total = 0
  for block in 0..block_count {
    if region[block] { total += @households[block] }
  }

  total
}
