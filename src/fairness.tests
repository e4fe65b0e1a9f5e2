// A city with its trends is as likely as its mirror image, in which the parties have swapped
// places.
import random
import ./forecast { Outlook }
import ./grid
import ./samples { level_city, mirror_image, outlook_of }
import ./trends { Lure }

// Describes the Otters' side of a city and its trends, as named numbers.
fn measures(outlook: Outlook) -> List<(Text, Int)> {
  blocks = outlook.city.blocks
  own = outlook.trends.filter(trend => trend.party == :otters)
  var found: List<(Text, Int)> = [
    ("households", blocks.sum(votes => votes.otters)),
    ("leads the city", outlook.city.votes().lead(:otters).sign()),
    ("fewest moving", own.sum(trend => trend.fewest)),
    ("most moving", own.sum(trend => trend.most)),
    ("lead where they leave", own.sum(trend => blocks[trend.from].lead(:otters))),
    ("lead where they arrive", own.sum(trend => blocks[trend.to].lead(:otters))),
    ("how far they move", own.sum(trend => grid.distance(trend.from, trend.to))),
    ("row that they leave", own.sum(trend => grid.row_of(trend.from))),
  ]

  for block in grid.all_blocks {
    name = grid.block_name(block)
    found.push(("households in {name}", blocks[block].otters))
    found.push(("leaving {name}", own.count(trend => trend.from == block)))
    found.push(("arriving in {name}", own.count(trend => trend.to == block)))
  }

  for size in 0..=17 {
    found.push(("blocks with {size}", blocks.count(votes => votes.otters == size)))
  }

  for lure in Lure.all {
    found.push((lure.text, own.count(trend => trend.lure == lure)))
  }

  found
}

// Names each measure that tells these deals from their mirror images, by over five standard errors.
// If the deals are fair, a measure does that less than once in 100,000 tries.
fn tilted_measures(deals: [Outlook]) -> List<Text> {
  var gaps = Map<Text, List<Int>>()
  for deal in deals {
    mirrored = measures(mirror_image(deal))
    for i, (name, value) in measures(deal) {
      gaps.get_or_insert(name, []).push(value - mirrored[i].1)
    }
  }

  gaps.keys().filter(name => gaps[name].sum().pow(2) > 25 * gaps[name].sum(gap => gap * gap))
}

test "new cities and their trends can't be told from their mirror images" {
  set_time_limit(120s)
  expect tilted_measures(List.filled_by(4000, seed => outlook_of(seed))) == []
}

test "in a city that's its own mirror image, the trends favor neither party" {
  set_time_limit(120s)
  var rng = random.new(0)
  city = level_city()
  deals = List.filled_by(2000, _ => Outlook { city, trends: trends.post(city, edit rng) })
  expect tilted_measures(deals) == []
}
