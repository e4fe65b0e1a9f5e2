// Choosing the best pairing of a map, which is also how a mapmaker anticipates the other side.
//
// Pairings and maps are judged by a party's expected lead in seats, which comes in two units:
// - An *expected lead* is in seats, on average over all the equally likely nights.
// - An *edge* is the same thing added up over those nights, so it's the lead times their number.
//   It's a whole number, which lets ties be found exactly. A pairing's edge is the sum of its
//   districts', and one party's is the negative of the other's.
// A map's *secured lead* is its maker's expected lead under the other side's best pairing.
import ./city { Party }
import ./forecast { Outlook }
import ./pairs { Pairs }
import ./ward_map { Districts, WardMap, is_pairing }
import ./wards { Layout, Ward, are_neighbors, ward_count }

// The edge that each two neighboring wards would give a party as a district. It's kept under the
// earlier ward, and every other entry is 0.
pub data Edges { of_pair: [[Int; ward_count]; ward_count] }

pub spec fn Edges.exact_total(self, pairs: Pairs) -> Int {
  range_list(0, ward_count).sum(ward => @of_pair[ward][pairs.partner[ward]])
}

pub fn Edges.total(self, pairs: Pairs) -> Int {
  claim result == @exact_total(pairs)

  var total = 0
  for ward, partner in pairs.partner { total += @of_pair[ward][partner] }
  total
}

pub spec fn pair_edge(
  outlook: Outlook,
  party: Party,
  layout: Layout,
  one: Ward,
  other: Ward,
) -> Int {
  if one >= other or not are_neighbors(layout, one, other) { return 0 }
  forecast = outlook.forecast(party, layout, one, other)
  forecast.nights_won - forecast.nights_lost
}

pub fn Edges.new(outlook: Outlook, party: Party, map: WardMap) -> Edges {
  claim every one: Ward {
    every other: Ward {
      result.of_pair[one][other] == pair_edge(outlook, party, map.layout, one, other)
    }
  }

  borders = map.layout.borders()
  var edges = Edges { of_pair: [[0; ward_count]; ward_count] }
  for one in 0..ward_count {
    for other in one + 1..ward_count {
      invariant every a: Ward {
        every b: Ward {
          edges.of_pair[a][b]
            == if a < one or (a == one and b < other) {
              pair_edge(outlook, party, map.layout, a, b)
            } else {
              0
            }
        }
      }

      if borders[one][other] {
        edges.of_pair[one][other] = outlook.forecast(party, map.layout, one, other).edge()
      }
    }
  }

  edges
}

fn best_districts(map: WardMap, edges: Edges) -> Districts {
  claim result.map == map

  // No lawful pairing is overlooked.
  claim every pairs: Pairs {
    if is_pairing(map.layout, pairs) { edges.exact_total(pairs) <= edges.exact_total(result.pairs) }
  }

  best = map.pairings.max_by(pairs => edges.total(pairs)) else panic("a map has a pairing")
  map.districts(best) else panic("a map's pairings are lawful")
}

// No lawful pairing of the same map has forecasts that add up to more for this party.
pub spec fn is_best_reply(outlook: Outlook, party: Party, chosen: Districts) -> Bool {
  edges = Edges(outlook, party, chosen.map)
  every pairs: Pairs {
    if is_pairing(chosen.map.layout, pairs) {
      edges.exact_total(pairs) <= edges.exact_total(chosen.pairs)
    }
  }
}

// Returns the pairing that gives this party the largest expected lead in seats.
pub fn best_reply(outlook: Outlook, party: Party, map: WardMap) -> Districts {
  claim result.map == map and is_best_reply(outlook, party, result)

  best_districts(map, Edges(outlook, party, map))
}

// Returns how many seats the party would win, on average over the ways that the night could go.
pub fn expected_seats(outlook: Outlook, party: Party, districts: Districts) -> F64 {
  var seats = 0.0
  for (one, other) in districts.pairs.list() {
    forecast = outlook.forecast(party, districts.map.layout, one, other)
    seats += F64(forecast.nights_won) / F64(forecast.nights)
  }

  seats
}

// Returns the lead in seats that the mapmaker can expect if its rival pairs as well as possible.
pub fn secured_lead(outlook: Outlook, mapmaker: Party, map: WardMap) -> F64 {
  edges = Edges(outlook, mapmaker.rival(), map)
  -F64(edges.total(best_districts(map, edges).pairs)) / F64(outlook.night_count())
}
