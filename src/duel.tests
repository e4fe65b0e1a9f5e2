// The helpers for any test that plays a duel, and then the tests of a duel's course. Each other
// subject's tests are in the file that's named for it, and those of all advice are in coach.tests.
import ./city { Votes }
import ./grid { Block }
import ./samples { ladder }
import ./wards { Ward, ward_name }

// Starting a duel, and looking inside it.

pub fn new_duel(
  seed: Size,
  first_role: Role,
  level: Level,
  player: Party = :otters,
  limit: Percent? = none,
  inherits: Bool = false,
) -> Duel {
  Duel(Setup { seed, player, level, first_role, limit, inherits })
}

// Returns the same duel, with other dice for the coming night.
pub fn with_another_night(duel: Duel, seed: Size) -> Duel {
  Duel { ..duel, setup: Setup { ..duel.setup, seed }, city_dice: random.new(seed) }
}

pub fn setup_in(duel: Duel) -> Setup { duel.setup }
pub fn outlook_in(duel: Duel) -> Outlook { duel.outlook }
pub fn seats_in(duel: Duel) -> List<Seat> { duel.seats }

pub fn drawing_turn_of(duel: Duel) -> DrawingTurn {
  if duel.phase is :drawing(turn) { turn } else { panic("it's not the player's turn to draw") }
}

pub fn pairing_turn_of(duel: Duel) -> PairingTurn {
  if duel.phase is :pairing(turn) { turn } else { panic("it's not the player's turn to pair") }
}

// The wards on the board, in either role.
pub fn current_layout(duel: Duel) -> Layout {
  if duel.phase is :drawing(turn) { turn.draft } else { pairing_turn_of(duel).map.layout }
}

// Playing it.

// Types this line and then `done`, and returns what the game then prints. With no line, it finishes
// the player's turn in some lawful way.
pub fn play_turn(edit duel: Duel, line: Str? = none) -> Text {
  if line is some(typed) {
    _ = duel.respond(typed)
  } else if duel.phase is :drawing(_) {
    _ = duel.respond("map {ladder().letters()}")

    // A limit may rule the ladder out, but never the clerk's draft.
    if duel.setup.limit is not none {
      while duel.respond("undo") != "There's nothing to undo.\n" {}
      mend_if_asked(edit duel)
    }
  } else {
    pair_if_asked(edit duel)
  }

  duel.respond("done")
}

// Plays the first turn in that way, and returns the briefing for the second election.
pub fn reach_second_election(edit duel: Duel, line: Str? = none) -> Text {
  _ = play_turn(edit duel, line)
  duel.respond("")
}

// Types the map's first pairing, if it's the player's turn to pair.
pub fn pair_if_asked(edit duel: Duel) {
  if duel.phase is :pairing(turn) { _ = duel.respond(report.pair_names(turn.map.pairings[0])) }
}

// Follows the hint for an inherited map that's out of range.
pub fn mend_if_asked(edit duel: Duel) {
  if not duel.respond("show").contains("households, and must have") { return }
  advice = suggested_line(duel.respond("hint")) else panic("there's a hint")
  expect duel.respond(advice).contains("This map is lawful")
}

// Types each hint back in, until there are no more.
pub fn follow_hints(edit duel: Duel) {
  while suggested_line(duel.respond("hint")) is some(advice) { _ = duel.respond(advice) }
}

// Reading what it prints.

// What a hint says to type, or none if it has no suggestion.
pub fn suggested_line(hint: Str) -> Text? { hint.strip_prefix("Try ")?.cut('.').0 }

pub fn before_the_night(text: Str) -> Str { text.cut_text("Overnight, the moving vans").0 }

// The course of a duel.

test "the roles reverse after the first election, and the second ends the duel" {
  first_role = each(Role.all)
  var duel = new_duel(1, first_role, :easy)
  expect (duel.phase is :drawing(_)) == (first_role == :draw)
  results = play_turn(edit duel)
  expect duel.seats.size == 6 and duel.respond("show").contains("District  Otters  Wrens")
  expect results.ends_with(duel.respond("AB"))

  expect duel.respond("").starts_with("SECOND ELECTION.")
  expect (duel.phase is :drawing(_)) == (first_role == :pair)
  expect play_turn(edit duel).ends_with(report.verdict(duel.seats, :otters))
  expect duel.is_over() and duel.seats.size == 12
}

test "the votes are counted after the move, and the second election starts from there" (
  seed: Size,
) {
  var duel = new_duel(seed, :pair, :easy)
  evening = copy duel.outlook
  turn = pairing_turn_of(duel)
  districts = turn.map.districts(turn.map.pairings[0]) else panic("it's lawful")
  _ = reach_second_election(edit duel)

  morning = duel.outlook.city
  expect duel.seats == election.count(districts, morning)
  for trend in evening.trends {
    gained =
      morning.blocks[trend.to].of(trend.party) - evening.city.blocks[trend.to].of(trend.party)
    expect trend.fewest <= gained <= trend.most
  }

  for block in grid.all_blocks {
    if evening.trends.any(trend => trend.from == block or trend.to == block) { continue }
    expect morning.blocks[block] == evening.city.blocks[block]
  }
}

test "between the elections, there's nothing to do but look, or go on with Enter or done" {
  var duel = new_duel(2, :pair, :normal, limit: 20)
  _ = play_turn(edit duel, "AB CE DF GH IK JL")
  prompt = "Press Enter to go on to the second election.\n"
  expect duel.respond("hint") == prompt and duel.respond("undo") == prompt
  expect duel.respond("help")
    == "{prompt}You can always type show, census (to count households), rules, help or quit.\n"

  var twin = copy duel
  briefing = duel.respond("done")
  expect briefing.starts_with("SECOND ELECTION.") and briefing == twin.respond("")
}

test "a briefing says what the clerk didn't look at" {
  var limited = new_duel(2, :pair, :normal, limit: 20)
  expect reach_second_election(edit limited, "AB CE DF GH IK JL").lines()[1]
    == "The city clerk has made you a draft, without looking at parties or trends."
  expect new_duel(2, :draw, :normal)
    .opening()
    .contains("\nThe city clerk has made you a draft, without looking at the voters.\n")
}

test "the opening says who wins on level seats, whichever party the player leads" {
  (seed, otters, wrens, outcome) = each(
    (4826, 266, 272, "the Otters win, as they have fewer voters"),
    (2, 272, 266, "the Wrens win, as they have fewer voters"),
    (1970, 270, 270, "the duel is drawn"),
  )
  duel = new_duel(seed, each(Role.all), :easy, each(Party.all))
  expect duel.outlook.city.votes() == Votes { otters, wrens }

  opening = duel.opening()
  lines = opening.lines()
  at = lines.find_where(line => line.starts_with("You lead the")) else panic("it's in the opening")
  expect lines[at + 1] == "If the seats end level, {outcome}."
}

test "level seats end the duel as the opening said" {
  (seed, vacant, last_line) = each(
    (4826, 2, "You win the duel, 5 seats to 5, by needing fewer votes."),
    (1970, 0, "The duel is drawn, in both seats and votes."),
  )
  var duel = new_duel(seed, :pair, :easy)
  _ = reach_second_election(edit duel)
  expect duel.respond("done").lines().last() == last_line
  expect duel.seats.count(seat => seat.winner is none) == vacant
}

test "no election is held on an unlawful map or an unfinished pairing" {
  var drawing = new_duel(1, :draw, :easy)
  _ = drawing.respond("map {samples.unpairable}")
  expect drawing.respond("done") == "These wards can't all be paired with neighbors.\n"
  expect drawing.respond("AB").starts_with("You're drawing wards now")

  var pairing = new_duel(1, :pair, :easy)
  expect pairing.respond("done").starts_with("Still to pair")
  expect pairing.respond("A a1").starts_with("You're pairing wards now")
  expect drawing.seats.is_empty() and pairing.seats.is_empty()
}

test "a duel begins with the city and the trends that the samples give its seed" (seed: Size) {
  expect new_duel(seed, :draw, :easy).outlook == samples.outlook_of(seed)
}

test "a seed gives the same nights, however the duel is played" (
  seed: Size,
  player: Party,
  limit: Percent?,
) {
  var one = new_duel(seed, :draw, :easy)
  var other = new_duel(seed, :pair, :normal, player, limit)
  for _ in 0..3 {
    _ = play_turn(edit one)
    _ = play_turn(edit other)
    expect one.outlook == other.outlook
  }
}

type Step =
  | say(command.Keyword)
  | assign(Ward, Block)
  | swap(Block, Block)
  | pair(Ward, Ward)
  | other(Text)
  | play_turn

test "whatever is typed, there's an answer, and every voter votes once in each election" (
  seed: Size,
  first_role: Role,
  limit: Percent?,
  inherits: Bool,
  steps: List<Step>,
) {
  var duel = new_duel(seed, first_role, :easy, limit: limit, inherits: inherits)
  voters = duel.outlook.city.votes()
  for step in steps {
    if duel.is_over() { break }
    answer = match step {
      :say(keyword) => duel.respond(keyword.name)
      :assign(ward, block) => duel.respond("{ward_name(ward)} {grid.block_name(block)}")
      :swap(one, other) => duel.respond("swap {grid.block_name(one)} {grid.block_name(other)}")
      :pair(one, other) => duel.respond(report.pair_name(one, other))
      :other(line) => duel.respond(line)
      :play_turn => play_turn(edit duel)
    }

    expect not answer.is_blank() and answer.ends_with("\n")
    if step is not :other(_) { expect answer.lines().all(line => line.char_count() <= 80) }
    for party in Party.all {
      expect election.votes_won(duel.seats, party) == voters.of(party) * (duel.seats.size / 6)
    }
  }
}
