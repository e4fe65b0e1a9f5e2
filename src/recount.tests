// Whole duels, in which the auditor reads all that's printed and counts the votes again.
import ./audit { Auditor }
import ./city { Party }
import ./computer { Level }
import ./duel { Duel, Role, mend_if_asked, new_duel, outlook_in, pair_if_asked, seats_in, setup_in }
import ./limit { Percent }
import ./report

// Plays both elections, and returns all that was printed about their results.
fn play_audited(take duel: Duel) -> Text {
  var printed = ""
  var auditor = Auditor(outlook_in(duel).city, setup_in(duel).player, setup_in(duel).limit)
  auditor.check_opening(duel.opening())
  for _ in 0..2 {
    if not seats_in(duel).is_empty() { _ = duel.respond("") }
    pair_if_asked(edit duel)
    mend_if_asked(edit duel)
    board = duel.respond("show")
    expect board.starts_with(report.posted_trends(outlook_in(duel).trends))
    auditor.check_census(duel.respond("census"), board)
    results = duel.respond("done")
    auditor.check_election(board, results)
    if not duel.is_over() {
      auditor.check_census(duel.respond("census"), results)
      expect results.ends_with(duel.respond("show"))
    }

    printed += results
  }

  printed
}

test "the printed results agree with a recount" (seed: Size, player: Party, first_role: Role) {
  _ = play_audited(new_duel(seed, first_role, :easy, player))
}

test "the recount covers ties, seats that change overnight, and each way for a duel to end" {
  var printed = ""
  for seed in List.filled_by(40, seed => seed) + [382] {  // Draws are rare, but city 382 has one.
    printed += play_audited(new_duel(seed, :pair, :easy))
  }

  for words in [
    "Vacant", "led last night", "tied last night", "You win", "The Wrens win", "fewer votes",
    "is drawn",
  ] {
    expect printed.contains(words)
  }
}

test "under a limit, the maps and the printed results agree with a recount" (
  seed: Size,
  first_role: Role,
  limit: Percent,
) {
  printed = play_audited(new_duel(seed, first_role, :normal, limit: limit))
  expect printed.lines().all(line => line.char_count() <= 80)
}

test "the recount covers widened limits, and every level" {
  (seed, level) = each((2, Level.easy), (5, Level.normal), (270, Level.hard))
  _ = play_audited(new_duel(seed, each(Role.all), level, :wrens, limit: 10))
}

test "a duel with an inherited map can always be finished, and agrees with a recount" (
  seed: Size,
  first_role: Role,
  limit: Percent?,
) {
  _ = play_audited(new_duel(seed, first_role, :easy, limit: limit, inherits: true))
}

test "the recount covers inherited maps under widened limits, at every level" {
  set_time_limit(120s)
  (seed, level) = each((2, Level.easy), (5, Level.normal), (270, Level.hard))
  first_role = each(Role.all)
  _ = play_audited(new_duel(seed, first_role, level, :wrens, limit: 10, inherits: true))
}
