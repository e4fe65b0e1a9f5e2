import ./samples { ladder }

test "a new pair breaks up those that it overlaps" {
  pairs = Pairs().joining(0, 1).joining(2, 3).joining(4, 5).joining(2, 1)
  expect pairs.list() == [(1, 2), (4, 5)]
  expect pairs.singles() == [0, 3, 6, 7, 8, 9, 10, 11]
}

// Dominoes cover a strip of 2 by n squares in a Fibonacci number of ways.
test "each pairing of a ladder is found once" {
  borders = ladder().borders()
  expect Pairs().completions(borders).size == 13
  expect Pairs().joining(0, 1).completions(borders).size == 8
}

test "pairs that strand a ward, or that don't touch, can't be finished" {
  borders = ladder().borders()
  expect Pairs().joining(0, 2).joining(3, 5).completions(borders).is_empty()
  expect Pairs().joining(0, 3).joining(1, 2).completions(borders).is_empty()
}
