// Changing a draft or a pairing in a duel, and taking the changes back.
import ./duel { Duel, Role, drawing_turn_of, new_duel, pairing_turn_of }
import ./grid
import ./report
import ./samples { ladder }
import ./wards { Layout, Ward, ward_name }

test "undo takes back a change in either role, and a refused line leaves nothing to undo" {
  role = each(Role.all)
  var duel = new_duel(0, role, :easy)
  (change, mistake) = if role == :draw { ("A f6", "A f6 g6") } else { ("ED", "ED AL") }
  board = duel.respond("show")
  expect duel.respond(mistake).lines().size == 1 and duel.respond("show") == board
  expect duel.respond("undo") == "There's nothing to undo.\n"
  expect duel.respond(change) != board
  expect duel.respond("undo") == board
}

test "a line that can't be read is told what was meant, and changes nothing" {
  (line, answer) = each(
    ("HINT now", "Type hint on a line by itself."),
    ("A", "A ward's letter needs blocks, as in A c1, or a partner, as in AB."),
    ("swap a1", "A swap is two blocks, as in swap c2 a3."),
    ("map AAB", "A map is 36 letters from A to L, one for each block."),
  )
  var duel = new_duel(2, :draw, :normal)
  board = duel.respond("show")
  expect duel.respond(line) == "{answer}\n"
  expect duel.respond("show") == board and duel.respond("undo") == "There's nothing to undo.\n"
}

test "a swap is one change, and within a ward it's none" {
  var duel = new_duel(2, :draw, :easy)
  board = duel.respond("map {ladder().letters()}")
  expect duel.respond("swap c2 a3").contains("This map is lawful, and can be paired in 12 ways.")
  expect drawing_turn_of(duel).draft
    == samples.layout_of("AAABBB CCEDDD CEEFFF GGGHHH IIIJJJ KKKLLL")

  swapped = duel.respond("show")
  expect duel.respond(each("swap a1 c1", "swap a1 a1")) == swapped
  expect duel.respond("undo") == board
}

test "help lists swap, which is only for drawing" {
  var drawing = new_duel(2, :draw, :easy), pairing = new_duel(2, :pair, :easy)
  expect drawing.respond("help").contains("swap c2 a3")
  expect pairing.respond("swap c2 a3").starts_with("You're pairing wards now")
}

test "the warning of a dead end fits in 80 columns" {
  var duel = new_duel(0, :pair, :easy)
  _ = duel.respond("ED")
  warning = duel.respond("HK")
  expect warning.contains("can't all be paired now")
  expect warning.lines().all(line => line.char_count() <= 80)
}

// A change to a draft or a pairing, or a request that mustn't disturb it.
type Edit = change(u8, u8) | undo | look(u8)

// Ends by undoing everything, so that no part of the history goes unread.
fn and_back(edits: List<Edit>) -> List<Edit> { edits + List.filled(edits.size, Edit.undo) }

fn look(edit duel: Duel, choice: u8) {
  _ = duel.respond(["", "show", "census", "hint", "test", "options", "nonsense"][choice % 7])
}

test "a draft is what was typed, less what was undone" (edits: List<Edit>) {
  var duel = new_duel(1, :draw, :easy)
  first = drawing_turn_of(duel)
  var drafts: List<Layout> = [first.draft]
  for step in and_back(edits) {
    match step {
      :change(ward, block) => {
        _ = duel.respond("{ward_name(ward % 12)} {grid.block_name(block % 36)}")
        var draft = copy drafts[drafts.size - 1]
        draft.ward_of[block % 36] = ward % 12
        if draft != drafts.last() { drafts.push(draft) }
      }
      :undo => {
        expect (duel.respond("undo") == "There's nothing to undo.\n") == (drafts.size == 1)
        if drafts.size > 1 { _ = drafts.pop() }
      }
      :look(choice) => look(edit duel, choice)
    }

    expect drawing_turn_of(duel).draft == drafts.last()
  }
}

test "a pairing is what was typed, less what was undone" (edits: List<Edit>) {
  var duel = new_duel(1, :pair, :easy)
  first = pairing_turn_of(duel)
  borders = first.map.layout.borders()
  var pairings: List<List<(Ward, Ward)>> = [[]]
  for step in and_back(edits) {
    match step {
      :change(ward, choice) => {
        one: Ward = ward % 12
        neighbors = wards.all_wards.filter(other => borders[one][other])
        other = neighbors[choice % neighbors.size]
        _ = duel.respond(report.pair_name(one, other))
        var made = pairings[pairings.size - 1].filter(
          ((a, b)) => not [one, other].has(a) and not [one, other].has(b)
        )
        made.push((min(one, other), max(one, other)))
        made.sort()
        if made != pairings.last() { pairings.push(made) }
      }
      :undo => {
        expect (duel.respond("undo") == "There's nothing to undo.\n") == (pairings.size == 1)
        if pairings.size > 1 { _ = pairings.pop() }
      }
      :look(choice) => look(edit duel, choice)
    }

    expect pairing_turn_of(duel).pairs.list() == pairings.last()
  }
}
