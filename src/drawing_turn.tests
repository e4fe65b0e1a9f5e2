import ./samples { ladder, layout_of, unpairable }

test "a block that joins a ward leaves its old one, until that's undone" {
  var turn = DrawingTurn(ladder())
  turn.assign(0, [3])
  turn.assign(0, [3, 0])
  expect turn.finish().layout == layout_of("AAAABB CCCDDD EEEFFF GGGHHH IIIJJJ KKKLLL")
  turn.undo()
  expect turn.draft == ladder()
  expect turn.status()
    == "This map is lawful, and can be paired in 13 ways. Type done to hand it in."
  expect turn.undo() fails Refusal { .. }
}

test "a refusal names every faulty ward" {
  var turn = DrawingTurn(ladder())
  turn.assign(0, [3, 4])
  turn.assign(2, [35])
  expect turn.status() == """
    Ward A has 5 blocks, and must have 2 to 4.
    Ward B has 1 block, and must have 2 to 4.
    Ward C isn't in one piece.
    """
}

test "a map that can't be paired can't be handed in" {
  var turn = DrawingTurn(ladder())
  turn.redraw(layout_of(unpairable))
  expect turn.finish() fails Refusal { message: "These wards can't all be paired with neighbors." }
}
