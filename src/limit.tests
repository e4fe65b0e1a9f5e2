import ./city { Party }
import ./duel { Role, new_duel, play_turn, reach_second_election, seats_in }
import ./election
import ./samples { ladder, limit_of, uneven }

test "the range is rounded inward" {
  (percent, fewest, most) = each((10, 41, 49), (11, 40, 49), (20, 36, 53), (50, 23, 67))
  limit = limit_of(2, percent)
  expect limit.census.total() == 538 and (limit.fewest(), limit.most()) == (fewest, most)
}

test "a ward that's exactly at either end is allowed" {
  limit = Limit { census: Census { households: [15; 36] }, percent: 20 }  // 45, give or take 9
  expect [35, 36, 54, 55].map(households => limit.allows(households)) == [false, true, true, false]
}

test "the briefing and show give the limit in either role, and the rules explain it" {
  var duel = new_duel(2, each(Role.all), :normal, limit: 10)
  range = "\n\nEach ward must have 41 to 49 households (within 10%).\n"
  expect duel.opening().contains(range) and duel.respond("show").contains(range)
  expect duel.respond("rules").contains("within 10% of a twelfth of the city's")
  expect duel.opening().lines().all(line => line.char_count() <= 80)
}

test "with no limit, none is mentioned" {
  var duel = new_duel(2, each(Role.all), :easy)
  printed = duel.opening() + duel.respond("rules") + play_turn(edit duel) + duel.respond("")
  expect not printed.contains(each("limit", "within", "Homes"))
}

test "the second election's limit is widened only if it has to be" {
  wider = "No map can be drawn within 10%, so the limit is wider for this election.\n"
  (seed, notice) = each(
    (2, "{wider}Each ward must have 40 to 49 households (within 11%)."),
    (5, "{wider}Each ward must have 39 to 51 households (within 14%)."),
    (1, "Each ward must have 41 to 49 households (within 10%)."),
  )
  var duel = new_duel(seed, each(Role.all), :normal, limit: 10)
  expect duel.opening().contains("\n\nEach ward must have 41 to 49 households (within 10%).\n")
  expect reach_second_election(edit duel).contains("\n\n{notice}\n")
    and duel.respond("show").contains(notice)
  _ = play_turn(edit duel)
  expect duel.is_over()
}

test "done, test and hint refuse a draft that's out of range" {
  var duel = new_duel(2, :draw, :normal, limit: 10)
  expect duel.respond("show").contains("This map is lawful")
  board = duel.respond("map {uneven}")
  refusal = duel.respond(each("done", "test", "hint"))
  expect refusal.starts_with("Ward A has 29 households, and must have 41 to 49.\n")
  expect refusal.lines().size == 7 and board.ends_with(refusal)
  expect seats_in(duel).is_empty() and duel.respond("show") == board
}

test "under a limit, the drawing board gives each ward's households" {
  var duel = new_duel(2, :draw, :normal, limit: 10)
  expect duel.respond("map {ladder().letters()}")
    .contains("This map is lawful, and can be paired in 13 ways.")
  expect duel.respond("swap c2 a3").ends_with("""
          a       b       c       d       e       f      Blocks Homes Lead  Morning
      ┌───────────────────────┬───────────────────────┐  A    3    46   -2       -2
    1 │ A -2    A +2    A -2  │ B +5    B +6    B  0  │  B    3    47  +11      +11
      ├───────────────┬───────┼───────────────────────┤  C    3    45  -13      -13
    2 │ C -1    C -9  │ E -2  │ D +4    D -3↓   D -2  │  D    3    43   -1   -7..-1
      │       ┌───────┘       ├───────────────────────┤  E    3    46   -4       -4
    3 │ C -3  │ E  0    E -2  │ F -3    F -1    F -2  │  F    3    44   -6       -6
      ├───────┴───────────────┼───────────────────────┤  G    3    49   +3   -2..+8
    4 │ G  0↑   G +1↓   G +2  │ H +1    H -7    H -3↓ │  H    3    43   -9 -18..-13
      ├───────────────────────┼───────────────────────┤  I    3    42  +12   +4..+9
    5 │ I +3    I +3    I +6↓ │ J +3    J +1    J +2  │  J    3    42   +6       +6
      ├───────────────────────┼───────────────────────┤  K    3    46  +16 +19..+24
    6 │ K +5    K +4    K +7↑ │ L +1    L -2↑   L -6↑ │  L    3    45   -7   -3..+8
      └───────────────────────┴───────────────────────┘
    This map is lawful, and can be paired in 12 ways. Type done to hand it in.

    """)
}

test "wards that drift out of range are named under the districts, and void nothing" {
  (limit, line) = each(
    (10, "Outside the limit by morning: G 52, H 50, I 35, K 50, L 32.\n"),
    (20, "Outside the limit by morning: I 35, L 32.\n"),
    (50, "Every ward is still within the limit.\n"),
  )
  var duel = new_duel(2, :draw, :normal, limit: limit), unlimited = new_duel(2, :draw, :normal)
  results = play_turn(edit duel, "map {ladder().letters()}")
  expect results.contains("KL            54     28  Otters\n{line}\n")
  expect results.replace(line, "") == play_turn(edit unlimited)
  expect Party.all.all(party => election.seats_won(seats_in(duel), party) == 3)
}
