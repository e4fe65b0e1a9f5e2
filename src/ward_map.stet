// Maps and districts that keep the rules. Only this module can make them, and an election can be
// held on nothing else, whether the player or the computer drew it.
import ./limit { Limit }
import ./pairs { Pairs }
import ./wards { Layout, Ward, are_neighbors, fewest_blocks, is_connected, most_blocks, ward_count }

pub spec fn has_lawful_shape(layout: Layout, ward: Ward) -> Bool {
  2 <= layout.ward_of.count_of(ward) <= 4 and is_connected(layout, ward)
}

// With no limit, a ward may have any number of households.
pub spec fn is_in_range(layout: Layout, ward: Ward, limit: Limit?) -> Bool {
  if limit is some(rule) { rule.is_near_share(rule.census.population(layout, ward)) }
}

// Every ward is paired with another that it shares a border with.
pub spec fn is_pairing(layout: Layout, pairs: Pairs) -> Bool {
  every ward: Ward { are_neighbors(layout, ward, pairs.partner[ward]) }
}

pub spec fn is_lawful_map(layout: Layout, limit: Limit?) -> Bool {
  (every ward: Ward { has_lawful_shape(layout, ward) })
    and (every ward: Ward { is_in_range(layout, ward, limit) })
    and (any pairs: Pairs { is_pairing(layout, pairs) })
}

// A map that has been accepted, with the limit that it had to keep and every way to pair its wards.
pub type WardMap {
  pub readonly layout: Layout,
  pub readonly limit: Limit?,
  pub readonly pairings: List<Pairs>,
}
  claim every ward: Ward { has_lawful_shape(@layout, ward) }
  claim every ward: Ward { is_in_range(@layout, ward, @limit) }
  claim every pairs: Pairs { @pairings.has(pairs) == is_pairing(@layout, pairs) }
  claim @pairings.size > 0

pub type MapFault =
  | wrong_size(ward: Ward, blocks: Size)
  | in_pieces(Ward)
  | out_of_range(ward: Ward, households: Int, fewest: Int, most: Int)
  | cannot_be_paired

pub fn shape_fault(layout: Layout, ward: Ward) -> MapFault? {
  claim (result is none) == has_lawful_shape(layout, ward)

  size = layout.blocks_of(ward).size
  if size < fewest_blocks or size > most_blocks { return :wrong_size(ward, size) }
  if layout.is_in_one_piece(ward) { none } else { :in_pieces(ward) }
}

pub fn range_fault(layout: Layout, ward: Ward, limit: Limit?) -> MapFault? {
  claim (result is none) == is_in_range(layout, ward, limit)

  rule = try limit
  households = rule.census.in_ward(layout, ward)
  if rule.allows(households) { return none }
  :out_of_range(ward, households, rule.fewest(), rule.most())
}

pub fn keeps_limit(layout: Layout, limit: Limit?) -> Bool {
  wards.all_wards.all(ward => range_fault(layout, ward, limit) is none)
}

// Some ward is out of range, but the layout would be lawful if there were no limit.
pub fn breaks_only_limit(layout: Layout, limit: Limit?) -> Bool {
  if keeps_limit(layout, limit) { return false }
  _ = WardMap.accept(layout, limit: none) catch _ { return false }
  true
}

// Fails with the first fault that it finds. The limit comes last, so that it hides no other fault.
pub fn WardMap.accept(layout: Layout, limit: Limit? = none) -> WardMap {
  claim succeeds == is_lawful_map(layout, limit)
  claim if succeeds { result.layout == layout and result.limit == limit }

  for ward in 0..ward_count {
    if shape_fault(layout, ward) is some(fault) { fail fault }
  }

  pairings = Pairs().completions(layout.borders())
  if pairings.is_empty() { fail MapFault.cannot_be_paired }
  prove is_pairing(layout, pairings[0])

  for ward in 0..ward_count {
    if range_fault(layout, ward, limit) is some(fault) { fail fault }
  }

  WardMap { layout, limit, pairings }
}

// A map whose wards have been paired. Each pair is a district, which has one seat.
pub type Districts { pub readonly map: WardMap, pub readonly pairs: Pairs }
  claim is_pairing(@map.layout, @pairs)

pub fn WardMap.districts(self, pairs: Pairs) -> Districts? {
  claim (result is not none) == is_pairing(@layout, pairs)
  claim if result is some(districts) { districts.map == self and districts.pairs == pairs }

  if @pairings.has(pairs) { Districts { map: self, pairs } } else { none }
}
