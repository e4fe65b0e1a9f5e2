// What anyone can work out about the morning from the posted trends.
import ./city { City, Party }
import ./trends { Trend }
import ./wards { Layout, Ward }

// All that either side knows before the night. It's all that the computer is given.
pub data Outlook { city: City, trends: List<Trend> }

// A party's prospects in a ward or a district, over all the equally likely ways that the night
// could go.
pub data Forecast {
  lead_today: Int,
  lowest_lead: Int,
  highest_lead: Int,
  nights: Int,
  nights_won: Int,
  nights_lost: Int,
}

// Forecasts the district that two wards would make. For a single ward, name it twice.
pub fn Outlook.forecast(self, party: Party, layout: Layout, one: Ward, other: Ward) -> Forecast {
  var lead_today = 0
  for block, ward in layout.ward_of {
    if ward == one or ward == other { lead_today += @city.blocks[block].lead(party) }
  }

  // nights_by_lead[i] counts the nights that end with a lead of lowest_lead + i.
  var lowest_lead = lead_today, nights_by_lead: List<Int> = [1], unfelt_outcomes = 1
  for trend in @trends {
    outcomes = trend.most - trend.fewest + 1
    leaves = layout.ward_of[trend.from] == one or layout.ward_of[trend.from] == other
    arrives = layout.ward_of[trend.to] == one or layout.ward_of[trend.to] == other
    if leaves == arrives {
      unfelt_outcomes *= outcomes
      continue
    }

    helps = arrives == (trend.party == party)
    lowest_lead += if helps { trend.fewest } else { -trend.most }
    nights_by_lead = spread(nights_by_lead, outcomes)
  }

  var nights = 0, nights_won = 0, nights_lost = 0
  for step, count in nights_by_lead {
    nights += count * unfelt_outcomes
    if lowest_lead + step > 0 { nights_won += count * unfelt_outcomes }
    if lowest_lead + step < 0 { nights_lost += count * unfelt_outcomes }
  }

  highest_lead = lowest_lead + nights_by_lead.size - 1
  Forecast { lead_today, lowest_lead, highest_lead, nights, nights_won, nights_lost }
}

// Returns the counts after each of 0, 1 … `outcomes` - 1 has been added to each lead.
fn spread(counts: [Int], outcomes: Int) -> List<Int> {
  var wider = List.filled(counts.size + outcomes - 1, 0)
  for step, count in counts {
    for added in 0..outcomes { wider[step + added] += count }
  }

  wider
}

// The nights on which the party gains a seat on its rival, less those on which it drops one.
// strategy.stet says how an edge relates to the expected lead in seats.
pub fn Forecast.edge(self) -> Int { @nights_won - @nights_lost }

// How many equally likely ways the night could go.
pub fn Outlook.night_count(self) -> Int {
  var nights = 1
  for trend in @trends { nights *= trend.most - trend.fewest + 1 }
  nights
}

// The city after each of those nights.
pub fn Outlook.mornings(self) -> List<City> {
  proved require trends.can_follow(@city, @trends) and @city.is_countable()

  // No morning that the trends allow is overlooked, and there are no others.
  claim every morning: City {
    result.has(morning) == trends.could_wake_as(@city, @trends, morning)
  }

  trends.all_nights(@trends).map(moves => trends.after_moves(@city, moves))
}
