import ./samples { level_city, rungs }

test "one vote wins a seat, a landslide wins only one, and a tie leaves it vacant" {
  var city = level_city()
  city.blocks[0].otters += 1
  city.blocks[11].otters += 1
  city.blocks[35].wrens += 30
  seats = count(rungs(), city)

  expect seats.map(seat => seat.winner) == [:otters, :otters, none, none, none, :wrens]
  expect seats[5].votes == Votes { otters: 60, wrens: 90 }
  expect (seats_won(seats, :otters), seats_won(seats, :wrens)) == (2, 1)
  expect (votes_won(seats, :otters), votes_won(seats, :wrens)) == (362, 390)
  expect (wasted_votes(seats, :otters), wasted_votes(seats, :wrens)) == (4 * 60, 5 * 60 + 14)
}

test "an empty city's seats are all vacant" {
  seats = count(rungs(), City { blocks: [Votes {}; block_count] })
  expect seats.size == 6 and seats.all(seat => seat.winner is none)
}

test "more seats win the duel, and then fewer votes" {
  var city = level_city()
  expect champion(count(rungs(), city)) is none
  city.blocks[0].otters += 5
  expect champion(count(rungs(), city)) == :otters
  city.blocks[35].wrens += 4
  expect champion(count(rungs(), city)) == :wrens
  city.blocks[35].wrens += 1
  expect champion(count(rungs(), city)) is none
}
