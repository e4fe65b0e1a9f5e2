// Counting the votes, and giving out the seats.
import ./city { City, Party, Votes }
import ./grid { block_count }
import ./ward_map { Districts }
import ./wards { Ward, ward_count }

// The result in the district that two wards make. A seat with no winner is vacant.
pub data Seat { one: Ward, other: Ward, votes: Votes, winner: Party? }

pub fn winner_of(votes: Votes) -> Party? {
  if votes.otters > votes.wrens { return :otters }
  if votes.wrens > votes.otters { :wrens } else { none }
}

// How many of a party's voters live in either of two wards, in the blocks before number `end`.
pub spec fn residents(
  city: City,
  ward_of: [Ward; block_count],
  one: Ward,
  other: Ward,
  party: Party,
  end: Int,
) -> Int {
  if end <= 0 or end > block_count { return 0 }
  block = end - 1
  here = if ward_of[block] == one or ward_of[block] == other {
    city.blocks[block].of(party)
  } else {
    0
  }

  residents(city, ward_of, one, other, party, block) + here
}

pub fn count(districts: Districts, city: City) -> List<Seat> {
  // Each district has one seat.
  claim every ward: Ward {
    result.count(seat => seat.one == ward or seat.other == ward) == 1
  }

  claim every seat in result { seat.other == districts.pairs.partner[seat.one] }

  // Its votes are those of the people who live there.
  claim every seat in result {
    every party: Party {
      seat.votes.of(party)
        == residents(city, districts.map.layout.ward_of, seat.one, seat.other, party, block_count)
    }
  }

  // No vote is lost or counted twice.
  claim result.sum(seat => seat.votes.otters) == city.blocks.sum(votes => votes.otters)
  claim result.sum(seat => seat.votes.wrens) == city.blocks.sum(votes => votes.wrens)

  // The party with more votes has the seat, and a tie leaves it vacant.
  claim every seat in result {
    (seat.winner == :otters) == (seat.votes.otters > seat.votes.wrens)
      and (seat.winner == :wrens) == (seat.votes.wrens > seat.votes.otters)
      and (seat.winner is none) == (seat.votes.otters == seat.votes.wrens)
  }

  // A district's votes are kept under its earlier ward.
  partner = districts.pairs.partner
  var totals = [Votes {}; ward_count]
  for block, votes in city.blocks {
    invariant every ward: Ward {
      every party: Party {
        totals[ward].of(party)
          == if ward < partner[ward] {
            residents(city, districts.map.layout.ward_of, ward, partner[ward], party, block)
          } else {
            0
          }
      }
    }

    invariant totals.sum(each => each.otters) == city.blocks[..block].sum(each => each.otters)
    invariant totals.sum(each => each.wrens) == city.blocks[..block].sum(each => each.wrens)

    ward = districts.map.layout.ward_of[block]
    earlier = min(ward, partner[ward])
    totals[earlier] = totals[earlier].plus(votes)
  }

  var seats = List<Seat>()
  for one, votes in totals {
    invariant every ward: Ward {
      seats.count(seat => seat.one == ward or seat.other == ward)
        == if min(ward, partner[ward]) < one { 1 } else { 0 }
    }

    invariant seats.sum(seat => seat.votes.otters) == totals[..one].sum(each => each.otters)
    invariant seats.sum(seat => seat.votes.wrens) == totals[..one].sum(each => each.wrens)

    if one < partner[one] {
      seats.push(Seat { one, other: partner[one], votes, winner: winner_of(votes) })
    }
  }

  seats
}

pub fn seats_won(seats: [Seat], party: Party) -> Int { seats.count(seat => seat.winner == party) }
pub fn votes_won(seats: [Seat], party: Party) -> Int { seats.sum(seat => seat.votes.of(party)) }

// A vote is wasted if its party didn't win the seat, or had enough to win without it. Enough is
// just over half of the district's votes.
pub fn wasted_votes(seats: [Seat], party: Party) -> Int {
  seats.sum(seat => {
    needed = if seat.winner == party { seat.votes.total() / 2 + 1 } else { 0 }
    seat.votes.of(party) - needed
  })
}

pub spec fn wins_duel(seats: [Seat], party: Party) -> Bool {
  won = seats.count(seat => seat.winner == party)
  lost = seats.count(seat => seat.winner == party.rival())
  needed_fewer =
    seats.sum(seat => seat.votes.of(party)) < seats.sum(seat => seat.votes.of(party.rival()))
  won > lost or (won == lost and needed_fewer)
}

// Returns who wins the duel with these seats, or none for a draw. If the seats are level, it's the
// party that needed fewer votes for them, which offsets the head start that more voters give.
pub fn champion(seats: [Seat]) -> Party? {
  claim every party: Party { (result == party) == wins_duel(seats, party) }

  Party.all.first_where(party => standing(seats, party) > standing(seats, party.rival()))
}

// Returns who wins the duel if the seats end level, or none for a draw. Everyone votes and nobody
// changes party, so it's known from the start.
pub fn champion_if_level(city: City) -> Party? {
  claim every party: Party { (result == party) == city.has_fewer_voters(party) }

  winner_of(city.votes())?.rival()
}

fn standing(seats: [Seat], party: Party) -> (Int, Int) {
  (seats_won(seats, party), -votes_won(seats, party))
}
