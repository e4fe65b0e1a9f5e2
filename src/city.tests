import ./samples { outlook_of }

// The Otters' lead in households, in the cities that seeds 0 to 1999 give.
fn first_leads() -> List<Int> {
  List.filled_by(2000, seed => outlook_of(seed).city.votes().lead(:otters))
}

test "each party has more households in about half of the cities that aren't level" {
  leads = first_leads().filter(lead => lead != 0)
  expect 45 * leads.size <= 100 * leads.count(lead => lead > 0) <= 55 * leads.size
}

test "on average, neither party leads by more than half a household" {
  expect -1000 <= first_leads().sum() <= 1000
}
