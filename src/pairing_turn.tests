import ./samples { ladder, rungs }

fn new_turn() -> PairingTurn { PairingTurn(WardMap.accept(ladder())) }

test "the turn can be finished only when every ward is paired" {
  var turn = new_turn()
  turn.join([(0, 1), (2, 3), (4, 5), (6, 7)])
  expect turn.finish() fails Refusal { message: "Still to pair: I J K L." }
  turn.join([(8, 9), (11, 10)])
  expect turn.finish().pairs == rungs().pairs
}

test "a line with a bad pair in it makes none of its pairs" {
  var turn = new_turn()
  expect turn.join([(0, 1), (2, 5)]) fails Refusal {
    message: "Wards C and F don't share a border.",
  }

  expect turn.join([(0, 1), (1, 3)]) fails Refusal { message: "Ward B is named twice." }
  expect turn.join([(0, 0)]) fails Refusal { message: "Ward A is named twice." }
  expect turn.pairs == Pairs()
  expect turn.undo() fails Refusal { .. }
}

test "the player is warned of a dead end, and can undo it" {
  var turn = new_turn()
  turn.join([(0, 2)])
  turn.join([(3, 5)])
  turn.join([(5, 3)])
  expect turn.status().starts_with("B E G H I J K L can't all be paired now.")
  turn.undo()
  expect turn.status() == "Still to pair: B D E F G H I J K L."
}

test "the options leave out a pair that would strand a ward" {
  var turn = new_turn()
  outlook = Outlook { city: samples.level_city(), trends: [] }
  turn.join([(0, 1), (2, 3), (4, 5), (6, 8)])
  expect turn.options(outlook, :otters) == """
        Lead  Morning   Win        Lead  Morning   Win
    HJ     0        0    0%    KL     0        0    0%

    """
  turn.join([(7, 9), (10, 11)])
  expect turn.options(outlook, :otters).starts_with("Every ward is paired.")
}
