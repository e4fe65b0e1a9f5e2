import ./samples { ladder, layout_of, limit_of, uneven, unpairable }

test "a block that joins a ward leaves its old one, until that's undone" {
  var turn = DrawingTurn(ladder())
  turn.assign(0, [3])
  turn.assign(0, [3, 0])
  expect turn.finish().layout == layout_of("AAAABB CCCDDD EEEFFF GGGHHH IIIJJJ KKKLLL")
  turn.undo()
  expect turn.draft == ladder()
  expect turn.status()
    == "This map is lawful, and can be paired in 13 ways. Type done to hand it in."
  expect turn.undo() fails Refusal { .. }
}

test "a refusal names every faulty ward" {
  var turn = DrawingTurn(ladder())
  turn.assign(0, [3, 4])
  turn.assign(2, [35])
  expect turn.status() == """
    Ward A has 5 blocks, and must have 2 to 4.
    Ward B has 1 block, and must have 2 to 4.
    Ward C isn't in one piece.
    """
}

test "a map that can't be paired can't be handed in" {
  var turn = DrawingTurn(ladder())
  turn.redraw(layout_of(unpairable))
  expect turn.finish() fails Refusal { message: "These wards can't all be paired with neighbors." }
}

test "a limit names each ward that's out of range, in letter order" {
  expect DrawingTurn(layout_of(uneven), limit_of(2, 10)).status() == """
    Ward A has 29 households, and must have 41 to 49.
    Ward B has 30 households, and must have 41 to 49.
    Ward E has 61 households, and must have 41 to 49.
    Ward F has 31 households, and must have 41 to 49.
    Ward G has 50 households, and must have 41 to 49.
    Ward H has 57 households, and must have 41 to 49.
    Ward I has 58 households, and must have 41 to 49.
    """
}

test "a wider limit allows more" {
  faults = DrawingTurn(layout_of(uneven), limit_of(2, 20)).status()
  expect faults.lines().map(line => Char(line[5])) == ['A', 'B', 'E', 'F', 'H', 'I']
  expect faults.lines().all(line => line.ends_with("and must have 36 to 53."))
  expect DrawingTurn(layout_of(uneven), limit_of(2, 50)).finish().pairings.size == 17
}

test "a ward with the wrong shape isn't named again for its households" {
  layout = layout_of("AAAABB CCCDDD EEEEEF GGGHHH IIIJJJ KKKLLG")
  expect DrawingTurn(layout, limit_of(2, 10)).status() == """
    Ward A has 63 households, and must have 41 to 49.
    Ward B has 30 households, and must have 41 to 49.
    Ward E has 5 blocks, and must have 2 to 4.
    Ward F has 1 block, and must have 2 to 4.
    Ward G isn't in one piece.
    Ward L has 31 households, and must have 41 to 49.
    """
}

test "wards that are out of range don't hide that a map can't be paired" {
  faults = DrawingTurn(layout_of(unpairable), limit_of(2, 10)).status()
  expect faults.starts_with("Ward A has 55 households")
  expect faults.ends_with("41 to 49.\nThese wards can't all be paired with neighbors.")
}
