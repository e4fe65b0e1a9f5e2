// Choosing the best pairing of a map, which is also how a mapmaker anticipates the other side.
import ./city { Party }
import ./forecast { Outlook }
import ./pairs { Pairs }
import ./ward_map { Districts, WardMap, is_pairing }
import ./wards { Layout, Ward, are_neighbors, ward_count }

// What each two neighboring wards would be worth to a party as a district. It's kept under the
// earlier ward, and every other entry is 0.
pub data Worth { of_pair: [[Int; ward_count]; ward_count] }

pub spec fn Worth.exact_total(self, pairs: Pairs) -> Int {
  range_list(0, ward_count).sum(ward => @of_pair[ward][pairs.partner[ward]])
}

pub fn Worth.total(self, pairs: Pairs) -> Int {
  claim result == @exact_total(pairs)

  var total = 0
  for ward, partner in pairs.partner { total += @of_pair[ward][partner] }
  total
}

pub spec fn pair_edge(
  outlook: Outlook,
  party: Party,
  layout: Layout,
  one: Ward,
  other: Ward,
) -> Int {
  if one >= other or not are_neighbors(layout, one, other) { return 0 }
  forecast = outlook.forecast(party, layout, one, other)
  forecast.nights_won - forecast.nights_lost
}

// Values each district by its edge, so a pairing's total is in proportion to the lead in seats
// that the party can expect.
pub fn Worth.expected(outlook: Outlook, party: Party, map: WardMap) -> Worth {
  claim every one: Ward {
    every other: Ward {
      result.of_pair[one][other] == pair_edge(outlook, party, map.layout, one, other)
    }
  }

  borders = map.layout.borders()
  var worth = Worth { of_pair: [[0; ward_count]; ward_count] }
  for one in 0..ward_count {
    for other in one + 1..ward_count {
      invariant every a: Ward {
        every b: Ward {
          worth.of_pair[a][b]
            == if a < one or (a == one and b < other) {
              pair_edge(outlook, party, map.layout, a, b)
            } else {
              0
            }
        }
      }

      if borders[one][other] {
        worth.of_pair[one][other] = outlook.forecast(party, map.layout, one, other).edge()
      }
    }
  }

  worth
}

pub fn best_districts(map: WardMap, worth: Worth) -> Districts {
  claim result.map == map

  // No lawful pairing is overlooked.
  claim every pairs: Pairs {
    if is_pairing(map.layout, pairs) { worth.exact_total(pairs) <= worth.exact_total(result.pairs) }
  }

  best = map.pairings.max_by(pairs => worth.total(pairs)) else panic("a map has a pairing")
  map.districts(best) else panic("a map's pairings are lawful")
}

// No lawful pairing of the same map has forecasts that add up to more for this party.
pub spec fn is_best_reply(outlook: Outlook, party: Party, chosen: Districts) -> Bool {
  worth = Worth.expected(outlook, party, chosen.map)
  every pairs: Pairs {
    if is_pairing(chosen.map.layout, pairs) {
      worth.exact_total(pairs) <= worth.exact_total(chosen.pairs)
    }
  }
}

// Returns the pairing that gives this party the largest expected lead in seats.
pub fn best_reply(outlook: Outlook, party: Party, map: WardMap) -> Districts {
  claim result.map == map and is_best_reply(outlook, party, result)

  best_districts(map, Worth.expected(outlook, party, map))
}

// Returns how many seats the party would win, on average over the ways that the night could go.
pub fn expected_seats(outlook: Outlook, party: Party, districts: Districts) -> F64 {
  var seats = 0.0
  for (one, other) in districts.pairs.list() {
    forecast = outlook.forecast(party, districts.map.layout, one, other)
    seats += F64(forecast.nights_won) / F64(forecast.nights)
  }

  seats
}
