// All of the advice: hints, `test`, and the reviews after `done`.
import random
import ./duel {
  Duel, Role, before_the_night, drawing_turn_of, follow_hints, mend_if_asked, new_duel, outlook_in,
  pairing_turn_of, play_turn, reach_second_election, seats_in, setup_in, suggested_line,
  with_another_night,
}
import ./limit { Percent }
import ./referee
import ./samples { ladder, level_city, rungs, trend_of, uneven }

// The Otters lead by 4 in ward A, and by morning will lead in both K and L, and trail in D and F.
fn outlook() -> Outlook {
  var city = level_city()
  city.blocks[0].otters += 4
  Outlook { city, trends: [trend_of(:otters, 9, 30, 1, 2), trend_of(:otters, 15, 33, 1, 2)] }
}

// Advice on drawing.

test "a review of a map says how it was paired" {
  expect review_map(outlook(), :wrens, rungs()) == """
    The Otters weighed 13 pairings, and chose AB CD EF GH IJ KL.
    You can expect 2.00 seats to their 2.00.

    """
}

test "hints improve a map, and a test of it foretells the computer's pairing" {
  var duel = new_duel(each(1, 3, 4), :draw, :normal)  // One block improves these cities' drafts.
  first_test = duel.respond("test")
  follow_hints(edit duel)
  last_test = duel.respond("test")
  expect last_test != first_test

  expectation = last_test.lines().last() else panic("it has lines")
  expect duel.respond("done").contains("You can expect {expectation}")
}

test "a hint says so if no single block improves the map" {
  var duel = new_duel(2, :draw, :normal)
  expect duel.respond("hint") == "No single block improves this map, but moving several might.\n"
}

test "under a limit, a hint may be a swap" {
  (seed, hint) = each(
    (4, "Try swap d3 f4. You could then expect 3.57 seats to their 2.29.\n"),
    (2, "No single block or swap improves this map, but moving several might.\n"),
  )
  var duel = new_duel(seed, :draw, :normal, limit: 20)
  _ = duel.respond("map {ladder().letters()}")
  expect duel.respond("hint") == hint
}

test "the computer's pairing and the advice on a map are the same, however the night will go" {
  var duel = new_duel(each(1..=4), :draw, each(Level.all))
  var twins = [5, 6, 7].map(seed => with_another_night(duel, seed))
  for line in ["show", "hint", "test", "done"] {
    answer = duel.respond(line)
    for edit twin in twins {
      expect before_the_night(twin.respond(line)) == before_the_night(answer)
    }
  }

  for twin in twins {
    expect outlook_in(twin).city != outlook_in(duel).city
    expect seats_in(twin).map(seat => (seat.one, seat.other))
      == seats_in(duel).map(seat => (seat.one, seat.other))
  }
}

// Advice on mending an inherited map.

test "a hint mends an inherited map, as one change that can be undone" {
  var duel = new_duel(2, :pair, :normal, limit: 20, inherits: true)
  expect reach_second_election(edit duel).contains("Type hint to see how.")
  board = duel.respond("show")
  expect duel.respond("hint") == """
    Try map AAABCC DDDBCE FGGBEE FJGHII JJJHKK LLLHKK.
    That moves 2 blocks, the fewest that can bring every ward into range.
    You could then expect 2.86 seats to their 3.07.

    """

  mend_if_asked(edit duel)
  expect duel.respond("undo") == board
}

test "a hint mends only the second election's draft, and only its households" {
  var duel = new_duel(2, :draw, :normal, limit: 10, inherits: true)
  _ = duel.respond("map {uneven}")
  expect duel.respond("hint") == duel.respond("done")

  duel = new_duel(2, :pair, :normal, limit: 10, inherits: true)
  _ = reach_second_election(edit duel)
  _ = duel.respond("A f6")
  expect duel.respond("hint") == duel.respond("done")
  _ = duel.respond("map {uneven}")
  mend_if_asked(edit duel)
  expect duel.respond("done").contains("BOTH ELECTIONS")
}

test "no mend is hinted in the second election unless a map was inherited" {
  var duel = new_duel(2, :pair, :normal, limit: 20)
  _ = reach_second_election(edit duel, "AB CE DF GH IK JL")
  _ = duel.respond("map {uneven}")
  expect duel.respond("hint") == """
    Ward A has 29 households, and must have 36 to 53.
    Ward B has 30 households, and must have 36 to 53.
    Ward E has 61 households, and must have 36 to 53.
    Ward F has 31 households, and must have 36 to 53.
    Ward H has 64 households, and must have 36 to 53.
    Ward I has 58 households, and must have 36 to 53.
    Ward L has 32 households, and must have 36 to 53.

    """
}

test "hints improve a map once it's mended, and mend it again after undo" {
  var duel = new_duel(2, :pair, :normal, limit: 20, inherits: true)
  _ = reach_second_election(edit duel, "AB CE DF GH IK JL")
  mend = "map AAABCC DDDBCE FGGBEE FJGHII JJJHKK LLLHKK"
  hint = duel.respond("hint")
  expect suggested_line(hint) == mend

  _ = duel.respond(mend)
  expect duel.respond("hint") == "Try swap d1 e2. You could then expect 3.16 seats to their 2.64.\n"
  _ = duel.respond("undo")
  expect duel.respond("hint") == hint
  expect not duel.respond("show").contains("Your draft is the map from the first election.")
}

test "of the nearest lawful maps, the hint gives the one that's best for the player" {
  (seed, limit, pairing, map, moved, seats) = each(
    (
      215,
      20,
      "AB CD EH FG IJ KL",
      "AABCCD ABBCED FFFEED GGGHHH IIILJJ KKKLLL",
      "1 block",
      "2.00 seats to their 4.00",
    ),
    (
      91,
      10,
      "AB CE DF GH IL JK",
      "AAABEC DDBBEC DFFFEC GGKHHI GJKKHI JJLLLI",
      "5 blocks",
      "1.86 seats to their 3.99",
    ),
    (
      43,
      50,
      "AB CD EF GH IK JL",
      "ABBCDD ABBCCD EFFCGH EJIGGH JJIGKH LLIKKH",
      "1 block",
      "2.60 seats to their 3.20",
    ),
  )
  var duel = new_duel(seed, :pair, :normal, limit: limit, inherits: true)
  _ = reach_second_election(edit duel, pairing)
  expect duel.respond("hint") == """
    Try map {map}.
    That moves {moved}, the fewest that can bring every ward into range.
    You could then expect {seats}.

    """
}

// The referee is too slow for a long mend, so the draft is a lawful map after a few random changes.
test "no lawful map is nearer than the hinted mend, and none that's as near is better" (
  seed: Size,
  player: Party,
  limit: Percent,
) {
  set_time_limit(120s)
  var duel = new_duel(seed, :pair, :easy, player, limit, inherits: true)
  _ = reach_second_election(edit duel)
  mend_if_asked(edit duel)

  turn = drawing_turn_of(duel)
  var rng = random.new(seed), draft = copy turn.draft
  while draft.moves_to(turn.draft) < 3 {
    var changed = copy draft
    changed.ward_of[rng.below(36)] = rng.below(12)
    draft = WardMap.accept(changed).layout catch _ { continue }
    if ward_map.keeps_limit(draft, turn.limit) { continue }

    _ = duel.respond("map {draft.letters()}")
    hint = duel.respond("hint")
    referee.check_mending_hint(outlook_in(duel), player, draft, turn.limit, hint)
    expect with_another_night(duel, 1).respond("hint") == hint
  }
}

test "the referee agrees with a longer mend too" {
  set_time_limit(120s)
  var duel = new_duel(91, :pair, :normal, limit: 10, inherits: true)
  _ = reach_second_election(edit duel, "AB CE DF GH IL JK")
  turn = drawing_turn_of(duel)
  hint = duel.respond("hint")
  referee.check_mending_hint(outlook_in(duel), :otters, turn.draft, turn.limit, hint)
}

// Advice on pairing.

test "a review of a pairing names a better one, if there was one" {
  stakes = Stakes(outlook(), :otters, :seats)
  expect review_pairing(stakes, :hard, rungs()) == """
    The Wrens drew this map expecting AB CE DF GH IK JL.
    You can expect 2.00 seats to their 2.00.
    The best was AB CE DF GH IK JL, for 3.00 seats to their 1.00.

    """

  best = strategy.best_reply(outlook(), :otters, rungs().map)
  expect review_pairing(stakes, :hard, best) == """
    The Wrens drew this map expecting just that pairing.
    You can expect 3.00 seats to their 1.00.
    No pairing had better odds than yours.

    """
}

test "chances of the duel are compared exactly, and then rounded down" {
  top = Chances { won: 6, drawn: 0 }
  expect chances_missed(top, Chances { won: 5, drawn: 620 }, 625)
    == "Its chance of winning the duel was <1%, and yours was <1%.\n"
  expect chances_missed(Chances { ..top, drawn: 619 }, top, 625)
    == "Its chance of drawing the duel was 99%, and yours was 0%.\n"
}

test "hints lead from any pairing to a best one" (seed: Size, choice: u8) {
  var duel = new_duel(seed, :pair, :easy)
  turn = pairing_turn_of(duel)
  _ = duel.respond(report.pair_names(turn.map.pairings[choice % turn.map.pairings.size]))
  follow_hints(edit duel)
  expect duel.respond("done").contains("No pairing had better odds than yours.")
}

test "the options and the review are for the player's party and the chosen level" (
  seed: Size,
  player: Party,
) {
  var duel = new_duel(seed, :pair, :easy, player)
  turn = pairing_turn_of(duel)
  expect duel.respond("options") == turn.options(outlook_in(duel), player)

  districts = turn.map.districts(turn.map.pairings[0]) else panic("it's lawful")
  review = review_pairing(Stakes(outlook_in(duel), player, :seats), :easy, districts)
  expect play_turn(edit duel).starts_with(review)
}

test "in the second election, hints lead to the pairing that's likeliest to win the duel" {
  (seed, first_line, best) = each(
    (486, "I f3", "AC BE DH FJ GI KL"),
    (75, "", "AB CD EJ FG HI KL"),    // It expects to trail.
    (3188, "", "AF BD CE GH IK JL"),  // No pairing can win, but this one may draw.
    (23, "", "AF BE CD GI HK JL"),    // Every pairing is sure to lose.
  )
  var duel = new_duel(seed, :draw, :normal)
  _ = reach_second_election(edit duel, first_line)
  follow_hints(edit duel)
  expect report.pair_names(pairing_turn_of(duel).pairs) == best
  expect duel.respond("hint") == "No pairing has better odds than this one.\n"
  expect duel.respond("done").contains("\nNo pairing had better odds than yours.\n\n")
}

test "a pairing that's sure to lose the duel isn't called the best, if another might win it" {
  var duel = new_duel(486, :draw, :normal)
  _ = reach_second_election(edit duel, "I f3")
  _ = duel.respond("AB CD EG FJ HI KL")
  expect ["AC", "BE", "DH", "GI"].map(pair => "Try {pair}.\n").has(duel.respond("hint"))
  expect before_the_night(duel.respond("done")) == """
    The Wrens drew this map expecting just that pairing.
    You can expect 3.00 seats to their 3.00.
    The best was AC BE DH FJ GI KL, for 2.40 seats to their 2.40.
    Its chance of winning the duel was 40%, and yours was 0%.


    """
}

test "a review gives the chances of winning the duel, or else of drawing it, if they differ" {
  (seed, typed, best, chances) = each(
    (
      75,
      "AF BC DE GH IJ KL",
      "AB CD EJ FG HI KL, for 2.62 seats to their 3.08",
      "Its chance of winning the duel was 17%, and yours was 0%.\n",
    ),
    (
      3188,
      "AB CD EI FJ GH KL",
      "AF BD CE GH IK JL, for 2.55 seats to their 3.19",
      "Its chance of drawing the duel was 5%, and yours was 0%.\n",
    ),
    (23, "AF BE CD GJ HI KL", "AF BE CD GI HK JL, for 2.00 seats to their 2.69", ""),
  )
  var duel = new_duel(seed, :draw, :normal)
  _ = reach_second_election(edit duel, "")
  expect before_the_night(play_turn(edit duel, typed))
    .ends_with("\nThe best was {best}.\n{chances}\n")
}

// Takes the duel to the player's turn to pair, and follows the hints from one of the pairings. The
// referee checks each hint, and the review of each finished pairing on the way.
fn check_pairing_advice(take duel: Duel, choice: Size) {
  setup = setup_in(duel)
  var head_start: Int? = none
  if setup.first_role == :draw {
    _ = reach_second_election(edit duel, "")
    head_start = seats_in(duel).sum(seat => seat.votes.lead(setup.player).sign())
  }

  start = pairing_turn_of(duel)
  records = referee.play_out(outlook_in(duel), setup.player, start.map, head_start)
  _ = duel.respond(report.pair_names(records[choice % records.size].pairs))
  loop {
    turn = pairing_turn_of(duel)
    if start.map.pairings.has(turn.pairs) {
      var handed_in = copy duel
      review = before_the_night(handed_in.respond("done")).trim().lines()
      referee.check_judgment(records, turn.pairs, review[2..])
    }

    hint = duel.respond("hint")
    referee.check_pairing_hint(records, turn.pairs, hint)
    advice = suggested_line(hint) else break
    _ = duel.respond(advice)
  }
}

test "in either election, the advice on a pairing agrees with playing out every night" (
  seed: Size,
  player: Party,
  first_role: Role,
  limit: Percent?,
  inherits: Bool,
  choice: Size,
) {
  set_time_limit(120s)
  check_pairing_advice(new_duel(seed, first_role, :easy, player, limit, inherits), choice)
}

test "the advice on a second pairing is as good at every level, whoever would win on level seats" {
  set_time_limit(120s)
  seed = each(4826, 2, 1970)  // The Otters, the Wrens and neither have fewer voters.
  duel = new_duel(seed, :draw, each(Level.all), each(Party.all))
  check_pairing_advice(duel, 0)
}

test "the advice on a pairing is the same, however the night will go" (seed: Size, other: Size) {
  var duel = new_duel(seed, :pair, :easy)
  var twin = with_another_night(duel, other)
  for line in ["show", "options", "hint"] { expect twin.respond(line) == duel.respond(line) }
  expect before_the_night(play_turn(edit twin)) == before_the_night(play_turn(edit duel))
}

test "the advice on a second pairing is the same, however the night will go" {
  var duel = new_duel(each(75, 3188, 23), :draw, :normal)
  _ = reach_second_election(edit duel, "")
  var twin = with_another_night(duel, 1)
  expect twin.respond("hint") == duel.respond("hint")
  expect before_the_night(play_turn(edit twin)) == before_the_night(play_turn(edit duel))
  expect outlook_in(twin).city != outlook_in(duel).city
}
